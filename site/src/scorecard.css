.scorecard {
  grid-area: score;
  display: grid;
  gap: 10px;
  align-content: start;
  padding: 12px 16px;
  border: 1px solid var(--border);
  border-radius: 16px;
  background: var(--card);

  @media (width < 900px) { margin: 0 12px 16px; }
}

.figure { display: flex; align-items: center; justify-content: space-between; gap: 8px; }
h3 { font: 700 1.1rem var(--font-heading); }
.verdict, .had-help { color: var(--soft-ink); font-size: 0.85rem; }
.smallest { color: var(--soft-ink); font: 700 2.1rem / 1 var(--font-heading); font-variant-numeric: lining-nums; }
.scored .smallest { color: var(--primary-text); }
.scored .verdict { color: var(--good); font-weight: 600; }

.prizes { display: grid; grid-template-columns: repeat(3, 1fr); margin: 0; padding: 0; list-style: none; }
.prizes li { display: grid; justify-items: center; gap: 2px; margin: 0; color: var(--soft-ink); font-size: 0.85rem; }
.prizes .reached { color: var(--ink); font-weight: 600; }

.best {
  display: flex;
  align-items: center;
  justify-content: space-between;
  min-height: 2.2rem;
  padding-top: 6px;
  border-top: 1px solid var(--border);
  color: var(--soft-ink);
}

/* A button that takes the focus scrolls clear of the dock. dock.css gives its height. */
@media (width < 900px) {
  button { scroll-margin-bottom: var(--dock-height); }
}

/* A low window, as in style.css. */
@media (width >= 900px) and (height < 900px) {
  .scorecard { gap: 4px; padding: 8px 12px 2px; }
  .prizes { grid-template-columns: repeat(3, auto); justify-content: space-between; }
  .prizes li { display: flex; align-items: center; gap: 3px; font-size: 0.75rem; }
  .prizes :global(svg) { width: 20px; }
  .best { min-height: 2rem; padding-top: 0; }
}

@media (prefers-reduced-motion: no-preference) {
  .reached :global(svg) { animation: pin-on 0.5s cubic-bezier(0.3, 1.8, 0.5, 1); }
}

@keyframes pin-on {
  from { transform: scale(0.3) rotate(-40deg); }
}
