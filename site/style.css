@import "stet/look";

@palette { color: #c2274d; gray: warm }

:root {
  --radius: 0.75rem;
  --font-size: 15px;
  --font-heading: "Iowan Old Style", "Palatino Linotype", Palatino, Georgia, serif;
  --paper: light-dark(#fdf6ea, #1f1a1c);
  --ink: light-dark(#3d2620, #f6ebe0);
  --soft-ink: light-dark(#6b544b, #c9b8ac);
  --good: light-dark(#17693f, #86e0ac);
  --bad: light-dark(#b31f3f, #ff9fb0);
}

body {
  color: var(--ink);
  background: url(/bunting.svg) top center / 168px 28px repeat-x var(--paper);
}

/* The frame. src/board.stet knows these sizes, and fits the table to what's left. */

.page {
  display: grid;
  grid-template-rows: auto 1fr;
  grid-template-columns: minmax(0, 1fr);
  gap: 12px;
  min-height: 100dvh;
  padding: 34px 20px 16px;
}

.masthead {
  display: flex;
  flex-wrap: wrap;
  align-items: center;
  gap: 8px 20px;

  h1 { margin: 0; font-size: 1.8rem; white-space: nowrap; }
  em { color: var(--primary-text); }
}

h1, h2, h3, p { margin: 0; }
main { display: grid; grid-template-columns: minmax(0, 1fr); }

.raffle {
  display: grid;
  margin: 0;
  padding: 0;
  grid-template:
    "cloth brief" auto
    "cloth score" auto
    "cloth dock" 1fr
    / minmax(0, 1fr) 330px;
  gap: 12px 20px;
}

.brief {
  grid-area: brief;

  h2 { font: 700 1.4rem var(--font-heading); }
  p { color: var(--soft-ink); }
  b { color: var(--ink); }
}

@media (width < 900px) {
  .page { padding: 32px 0 0; }
  .masthead, .brief { padding-inline: 12px; }
  .masthead { column-gap: 4px; }
  .masthead h1 { font-size: 1.45rem; }
  .guidance span { display: none; }
  .raffle { grid-template: "brief" auto "cloth" 1fr "dock" auto "score" auto / minmax(0, 1fr); }
}

.guidance { display: flex; margin-left: auto; }

.hints, .help {
  width: min(38rem, 100vw - 24px);

  h2, h3 { font-family: var(--font-heading); }
  ol { display: grid; gap: 6px; margin-block: 12px; }
  li { margin: 0; }
  p, .cloth { margin-top: 8px; }
  .cloth { border-radius: 14px; }
}

.answer { pointer-events: none; }

/* The ladder of raffles. */

.ladder {
  display: flex;
  flex: 1 1 auto;
  justify-content: flex-end;
  gap: 5px;
  margin: 0;
  padding: 0;
  border: 0;
  overflow: visible;
  box-shadow: none;

  [role="tab"] {
    position: relative;
    height: auto;
    min-height: 34px;
    margin: 0;
    padding: 4px 12px;
    border: 1px solid var(--border);
    border-radius: 17px;
    color: var(--ink);
    background: var(--card);
    box-shadow: none;
  }

  [role="tab"][aria-selected="true"] { border-color: var(--ink); color: var(--paper); background: var(--ink); }
  small { color: inherit; font-size: 0.75rem; }
  svg { position: absolute; top: -9px; right: -6px; z-index: 1; width: 20px; height: 25px; }

  @media (width < 1200px) {
    flex-basis: 100%;
    order: 1;
    [role="tab"] { flex: 1; justify-content: center; min-width: 0; padding: 3px 0; }
  }

  @media (width < 700px) {
    gap: 3px;
    [role="tab"] { border-radius: 10px; }
    .numbers { display: grid; line-height: 1; text-align: center; }
    small { font-size: 0.6rem; }
    svg { top: -11px; width: 16px; }
  }
}

/* The table. */

.cloth {
  --check: light-dark(rgb(112 170 150 / 0.13), rgb(140 200 180 / 0.05));
  grid-area: cloth;
  display: grid;
  place-items: center;
  padding: 6px 4px;
  border-radius: 20px;
  background:
    repeating-linear-gradient(90deg, var(--check) 0 26px, transparent 26px 52px),
    repeating-linear-gradient(0deg, var(--check) 0 26px, transparent 26px 52px),
    light-dark(#f1f7ee, #22302e);
  box-shadow: inset 0 0 0 1px rgb(70 120 100 / 0.2);

  @media (width < 900px) { border-radius: 0; }
}

.board {
  display: block;
  width: 100%;
  overflow: visible;
  touch-action: manipulation;
  user-select: none;
  -webkit-user-select: none;
  -webkit-tap-highlight-color: transparent;

  text { text-anchor: middle; dominant-baseline: central; }
  .name { fill: var(--ink); font: 700 18px var(--font-heading); }
  .caption { fill: var(--soft-ink); font-size: 16px; }
  .even .caption { fill: var(--good); font-weight: 600; }
  .over .caption { fill: var(--bad); font-weight: 600; }
}

.dish-shadow { fill: rgb(30 50 40 / 0.16); }
.doily { fill: #fffaf0; }
.doily-edge { fill: none; stroke: #fffaf0; stroke-width: 15; stroke-linecap: round; stroke-dasharray: 0 1; }
.china { fill: #fff; }
.band { fill: none; stroke: #a9c0dc; stroke-width: 2.5; transition: stroke 0.3s; }
.even .band { stroke: #3fae78; }
.over .band { stroke: #e0506e; }
.halo { fill: none; stroke-width: 4; }
.share { fill: #f3f5f8; stroke: #98a6b8; stroke-width: 1.3; stroke-dasharray: 4 4; stroke-linejoin: round; }
.gap { fill-opacity: 0.2; stroke-opacity: 0.5; stroke-dasharray: 3 3; stroke-linejoin: round; }
.eater { fill: #6b544b; font-size: 14px; }
.eye { fill: #2b1a15; }
.mouth { fill: none; stroke: #4a1a15; stroke-width: 2; stroke-linecap: round; }

/* The cake. */

.cake-shadow { fill: rgb(60 35 20 / 0.18); }
.sponge { fill: #ecc583; }
.jam { fill: #b8324a; }
.icing { stroke-width: 1.2; stroke-opacity: 0.75; stroke-linejoin: round; }
.piping { fill: none; stroke: #fffdf6; stroke-width: 7; stroke-linecap: round; stroke-dasharray: 0 8.5; }
.shine { fill: #fff; opacity: 0.7; }

.size {
  fill: #33190f;
  stroke: rgb(255 255 255 / 0.75);
  stroke-width: 3.5;
  stroke-linejoin: round;
  paint-order: stroke;
  font-size: 15px;
  font-weight: 700;
}

/* Pointing and holding. */

.wedges { pointer-events: none; }
.stand { cursor: crosshair; }
.plate { cursor: pointer; }
.stand, .plate { outline: none; }
.dragging, .dragging * { cursor: grabbing; }
.fits .halo { stroke: #3fae78; }
.fits .share { fill: #d5f3e2; stroke: #3fae78; }
.board :focus-visible .halo { stroke: var(--ink); }
.held { filter: drop-shadow(0 5px 4px rgb(50 25 10 / 0.35)); }
.held .icing { stroke-width: 2.5; stroke-opacity: 1; }

.aim {
  .glow { fill: rgb(255 255 255 / 0.42); }
  .blade { stroke: #3d2620; stroke-width: 2.5; stroke-linecap: round; }
  rect { fill: #3d2620; stroke: #fff; stroke-width: 1.5; }
  text { fill: #fff; font-size: 16px; font-weight: 700; }
}

.pinch { fill: none; stroke: #b31f3f; stroke-width: 3.5; stroke-linejoin: round; stroke-dasharray: 7 4; }
