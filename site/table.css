/* The table. src/layout.stet, src/room.stet and src/labels.stet go by its font sizes, and keep its
   words apart. */

.cloth {
  --check: light-dark(rgb(112 170 150 / 0.13), rgb(140 200 180 / 0.05));
  grid-area: cloth;
  display: grid;
  place-items: center;
  padding: 6px 4px;
  border-radius: 20px;
  background:
    repeating-linear-gradient(90deg, var(--check) 0 26px, transparent 26px 52px),
    repeating-linear-gradient(0deg, var(--check) 0 26px, transparent 26px 52px),
    light-dark(#f1f7ee, #22302e);
  box-shadow: inset 0 0 0 1px rgb(70 120 100 / 0.2);

  @media (width < 900px) { border-radius: 0; }
}

.board {
  display: block;
  width: 100%;
  overflow: visible;
  touch-action: manipulation;
  user-select: none;
  -webkit-user-select: none;
  -webkit-tap-highlight-color: transparent;

  text { text-anchor: middle; dominant-baseline: central; }
  .name { fill: var(--ink); font: 700 18px var(--font-heading); }
  .caption { fill: var(--soft-ink); font-size: 16px; }
  .even .caption { fill: var(--good); font-weight: 600; }
  .over .caption { fill: var(--bad); font-weight: 600; }
}

.dish-shadow { fill: rgb(30 50 40 / 0.16); }
.doily { fill: #fffaf0; }
.doily-edge { fill: none; stroke: #fffaf0; stroke-width: 15; stroke-linecap: round; stroke-dasharray: 0 1; }
.china { fill: #fff; }
.band { fill: none; stroke: #a9c0dc; stroke-width: 2.5; transition: stroke 0.3s; }
.even .band { stroke: #3fae78; }
.over .band { stroke: #e0506e; }
.halo { fill: none; stroke-width: 4; }
.share { fill: #f3f5f8; stroke: #98a6b8; stroke-width: 1.3; stroke-dasharray: 4 4; stroke-linejoin: round; }
.gap { fill-opacity: 0.2; stroke-opacity: 0.5; stroke-dasharray: 3 3; stroke-linejoin: round; }
.eater { fill: #6b544b; font-size: 14px; }
.cameo { fill: #fffaf0; stroke: rgb(30 50 40 / 0.16); }
.eye { fill: #2b1a15; }
.mouth { fill: none; stroke: #4a1a15; stroke-width: 2; stroke-linecap: round; }

/* The cake. */

.cake-shadow { fill: rgb(60 35 20 / 0.18); }
.sponge { fill: #ecc583; }
.jam { fill: #b8324a; }
.icing { stroke-width: 1.2; stroke-opacity: 0.75; stroke-linejoin: round; }
.piping { fill: none; stroke: #fffdf6; stroke-width: 7; stroke-linecap: round; stroke-dasharray: 0 8.5; }
.shine { fill: #fff; opacity: 0.7; }

.size {
  fill: #33190f;
  stroke: rgb(255 255 255 / 0.75);
  stroke-width: 3.5;
  stroke-linejoin: round;
  paint-order: stroke;
  font-size: 15px;
  font-weight: 700;
}

/* Pointing and holding. */

.wedges { pointer-events: none; }
.stand { cursor: crosshair; }
.plate { cursor: pointer; }
.stand, .plate { outline: none; }
.dragging, .dragging * { cursor: grabbing; }
.fits .halo { stroke: #3fae78; }
.fits .share { fill: #d5f3e2; stroke: #3fae78; }
.board :focus-visible .halo { stroke: var(--ink); }
.held:has(.icing) { filter: drop-shadow(0 5px 4px rgb(50 25 10 / 0.35)); }
.held .icing { stroke-width: 2.5; stroke-opacity: 1; }

.aim, .invitation {
  .glow { fill: rgb(255 255 255 / 0.42); }
  .blade { stroke: #3d2620; stroke-width: 2.5; stroke-linecap: round; }
  rect { fill: #3d2620; stroke: #fff; stroke-width: 1.5; }
  text { fill: #fff; font-size: 16px; font-weight: 700; }
}
.invitation .blade { stroke-dasharray: 1 6; }

.pinch { fill: none; stroke: #b31f3f; stroke-width: 3.5; stroke-linejoin: round; stroke-dasharray: 7 4; }

/* A suggestion's marks lie on the china and the cake, which are light in dark mode too. */
.suggested {
  --mark: #4b2a9b;

  rect { fill: var(--mark); opacity: 0.45; }
  .taken { stroke: var(--mark); stroke-width: 4; stroke-linejoin: round; }
  .ring { fill: none; stroke: var(--mark); stroke-width: 5; stroke-dasharray: 1.2 0.8; }
  .sign circle { fill: var(--mark); stroke: #fff; stroke-width: 2; }
  .sign path { stroke: #fff; stroke-width: 3.5; stroke-linecap: round; }
}

/* The table is drawn smaller on a phone, so its words are made larger. */
@media (width < 520px) {
  main .cloth { padding-block: 0 3px; }
  .board .name { font-size: 20px; }
  .board .caption { font-size: 19px; }
  .size { font-size: 18px; }
  .eater { font-size: 16px; }
}

/* A dish that takes the focus scrolls clear of the dock. src/dock.css gives its height. */
@media (width < 900px) {
  .stand, .plate { scroll-margin-bottom: var(--dock-height); }
}
