.rosette { --ribbon: light-dark(#d9cfc4, #4f4644); --place: light-dark(#8a7b70, #a0948e); --middle: var(--card); }
.won { --place: #33190f; --middle: #fffaf0; }
.won.first { --ribbon: #d62b52; }
.won.second { --ribbon: #3c6fd8; }
.won.third { --ribbon: #eeb422; }

.ribbon { fill: var(--ribbon); opacity: 0.8; }
.frill { fill: var(--ribbon); stroke: var(--ribbon); stroke-width: 9; stroke-linecap: round; stroke-dasharray: 0 1; }
.middle { fill: var(--middle); }
text { fill: var(--place); font: 700 12px var(--font-heading); text-anchor: middle; dominant-baseline: central; }

.helped .ribbon { fill: var(--middle); stroke: var(--ribbon); stroke-width: 2.5; stroke-linejoin: round; opacity: 1; }
.helped .frill { fill: var(--middle); stroke-width: 3; stroke-dasharray: none; }
