/* Beside the table, the tools come first so that they stay put. On a phone, the dock sticks to the
   bottom of the window, and they come last for the same reason. */
.dock {
  grid-area: dock;
  display: flex;
  flex-direction: column;
  gap: 10px;
}

.asking { display: flex; order: -2; }
.tools { display: flex; gap: 6px; order: -2; }
.adjust { flex: 1; }

.readout {
  display: none;
  flex: 1;
  align-items: center;
  gap: 8px;
  color: var(--soft-ink);

  span { width: min-content; line-height: 1; }
  b { font: 700 2.1rem / 1 var(--font-heading); font-variant-numeric: lining-nums; }
  &.scored b { color: var(--primary-text); }
}

.advice {
  padding: 10px 14px;
  border-left: 4px solid light-dark(#e5c88f, #7a6845);
  border-radius: 4px 12px 12px 4px;
  background: light-dark(#fbecd0, #352c24);

  &[data-tone="good"] { border-color: #3fae78; background: light-dark(#dff3e4, #203529); }
  &[data-tone="bad"] { border-color: #e0506e; background: light-dark(#fde3e3, #3f2428); }
}

.knife {
  display: grid;
  grid-template-columns: auto auto minmax(0, 1fr) auto;
  align-items: center;
  gap: 8px;
  padding: 10px;
  border: 1px solid var(--border);
  border-radius: 14px;
  background: var(--card);

  input { width: 100%; }
}

.amount {
  min-width: 4.4rem;
  padding: 6px 4px;
  border-radius: 10px;
  color: #33190f;
  background: var(--icing);
  text-align: center;
}

.choices { display: grid; grid-column: 1 / -1; grid-auto-flow: column; gap: 6px; }

/* A long suggestion shrinks to fit beside the table. If it stretched the cloth, the dishes would move. */
@media (width >= 900px) {
  .dock:has(:global(.suggestion)) { contain: size; }
}

/* A low window, as in style.css. */
@media (width >= 900px) and (height < 900px) {
  .dock { gap: 6px; }
  .advice { padding-block: 5px; font-size: 0.875rem; line-height: 1.3; }
  .knife { gap: 6px; padding: 6px; }
}

/* A finger's larger buttons leave no room here for the advice as well. */
@media (width >= 900px) and (height < 720px) and (pointer: coarse) {
  .dock:has(:global(.suggestion)):has(.knife) .advice { order: 1; }
}

/* Here the dock lies over the bottom of the window. --dock-height is the most that it covers, with
   the --card-height of suggestion_card.css, so that what takes the focus can scroll clear of it. */
@media (width < 900px) {
  :global(.raffle) { --dock-height: calc(14rem + var(--card-height, 0rem)); }

  .dock {
    position: sticky;
    bottom: 0;
    flex-flow: row wrap;
    gap: 6px;
    padding: 8px 12px;
    background: var(--paper);
    box-shadow: 0 -4px 12px rgb(0 0 0 / 0.08);
  }

  .dock > * { flex: 1 1 100%; }
  .dock > :is(.tools, .asking) { flex-basis: 20rem; order: 0; }
  .dock > .asking { order: 1; align-items: center; gap: 6px; }
  .readout { display: flex; }
  .advice { padding: 6px 10px; font-size: 0.875rem; }
  .knife { gap: 6px; padding: 0; border: 0; background: none; }
}

/* At its tallest, with a finger's larger buttons, this has to clear three rows of dishes at 390 by 800. */
@media (width < 700px) {
  /* Its buttons take two rows. */
  :global(.raffle) { --dock-height: calc(15.25rem + var(--card-height, 0rem)); }

  .dock { gap: 4px; padding-block: 4px 6px; }
  .advice { padding-block: 3px; line-height: 1.3; }
  .knife { row-gap: 4px; }
}

@media (width < 360px) {
  .readout span { display: none; }
}
