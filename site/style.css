@import "stet/look";
@import "./table.css";

@palette { color: #c2274d; gray: warm }

:root {
  --radius: 0.75rem;
  --font-size: 15px;
  --font-heading: "Iowan Old Style", "Palatino Linotype", Palatino, Georgia, serif;
  --paper: light-dark(#fdf6ea, #1f1a1c);
  --ink: light-dark(#3d2620, #f6ebe0);
  --soft-ink: light-dark(#6b544b, #c9b8ac);
  --good: light-dark(#17693f, #86e0ac);
  --suggested: light-dark(#4b2a9b, #c3adff);
  --bad: light-dark(#b31f3f, #ff9fb0);
}

body {
  color: var(--ink);
  background: url(/bunting.svg) top center / 168px 28px repeat-x var(--paper);
}

/* The frame. src/room.stet knows these sizes, and fits the table to what's left. */

.page {
  display: grid;
  grid-template-rows: auto 1fr;
  grid-template-columns: minmax(0, 1fr);
  gap: 12px;
  min-height: 100dvh;
  padding: 34px 20px 16px;
}

.masthead {
  display: flex;
  flex-wrap: wrap;
  align-items: center;
  gap: 8px 20px;

  h1 { margin: 0; font-size: 1.8rem; white-space: nowrap; }
  em { color: var(--primary-text); }
}

h1, h2, h3, p { margin: 0; }
main { display: grid; grid-template-columns: minmax(0, 1fr); }

.raffle {
  display: grid;
  margin: 0;
  padding: 0;
  grid-template:
    "cloth brief" auto
    "cloth score" auto
    "cloth dock" 1fr
    / minmax(0, 1fr) 330px;
  gap: 12px 20px;
}

.opening { grid-area: brief; }

.brief {
  h2 { font: 700 1.4rem var(--font-heading); }
  p { color: var(--soft-ink); }
  b { color: var(--ink); }
}

/* Beside the table, the panel has to hold a suggestion, the advice and the knife at once. In a low
   window it's always set closer, so that nothing has to move when they come. The sheets of the
   scorecard, the dock and the suggestion card do their parts, at the same sizes. */
@media (width >= 900px) and (height < 900px) {
  .raffle { row-gap: 6px; }
  .brief p { font-size: 0.875rem; line-height: 1.3; }
}

@media (width < 900px) {
  .page { padding: 32px 0 0; }
  .masthead, .opening { padding-inline: 12px; }
  .masthead { column-gap: 4px; }
  .masthead h1 { font-size: 1.45rem; }
  .guidance span { display: none; }
  .raffle { grid-template: "brief" auto "cloth" 1fr "dock" auto "score" auto / minmax(0, 1fr); }
}

/* On a phone the table comes first, so that the dock covers the brief as it grows, and no dish. */
@media (width < 520px) {
  .page { row-gap: 4px; padding-top: 24px; }
  .masthead { row-gap: 2px; }
  .opening { display: contents; }
  .opening > * { margin-inline: 12px; }
  .opening > [role="alert"] { grid-area: notice; }
  .brief { grid-area: brief; margin-block: 12px; }

  .raffle {
    grid-template: "notice" auto "cloth" auto "brief" auto "score" 1fr "dock" auto / minmax(0, 1fr);
    row-gap: 0;
  }
}

.guidance { display: flex; margin-left: auto; }

.hints, .help {
  width: min(38rem, 100vw - 24px);

  h2, h3 { font-family: var(--font-heading); }
  h2:focus { outline: none; }
  p + h3 { margin-top: 12px; }
  ol { display: grid; gap: 6px; margin-block: 12px; }
  li { margin: 0; }
  p, .cloth { margin-top: 8px; }
  .cloth { border-radius: 14px; }
}

.answer { pointer-events: none; }

/* The ladder of raffles. */

.ladder {
  display: flex;
  flex: 1 1 auto;
  justify-content: flex-end;
  gap: 5px;
  margin: 0;
  padding: 0;
  border: 0;
  overflow: visible;
  box-shadow: none;

  [role="tab"] {
    position: relative;
    height: auto;
    min-height: 34px;
    margin: 0;
    padding: 4px 12px;
    border: 1px solid var(--border);
    border-radius: 17px;
    color: var(--ink);
    background: var(--card);
    box-shadow: none;
  }

  [role="tab"][aria-selected="true"] { border-color: var(--ink); color: var(--paper); background: var(--ink); }
  small { color: inherit; font-size: 0.75rem; }
  svg { position: absolute; top: -9px; right: -6px; z-index: 1; width: 20px; height: 25px; }

  @media (width < 1200px) {
    flex-basis: 100%;
    order: 1;
    [role="tab"] { flex: 1; justify-content: center; min-width: 0; padding: 3px 0; }
  }

  @media (width < 700px) {
    gap: 3px;
    [role="tab"] { border-radius: 10px; }
    .numbers { display: grid; line-height: 1; text-align: center; }
    small { font-size: 0.6rem; }
    svg { top: -11px; width: 16px; }
  }
}
