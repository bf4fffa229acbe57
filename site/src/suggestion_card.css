.suggestion {
  display: grid;
  flex: none;
  order: -1;
  grid-template: "words dismiss" minmax(0, 1fr) "make make" auto / minmax(0, 1fr) auto;
  column-gap: 4px;
  padding: 8px 6px 8px 12px;
  border: 2px dashed var(--suggested);
  border-radius: 12px;
  background: var(--card);
}

.proposal { grid-area: words; display: flex; flex-direction: column; justify-content: center; }
.make { grid-area: make; margin: 8px 6px 0 0; }
.withheld { color: var(--suggested); font-weight: 600; }
.dismiss { grid-area: dismiss; align-self: start; }

ul { margin: 4px 0 0; padding-left: 1.2em; overflow-y: auto; }
li { margin: 0; }

/* The tick takes the bullet's place, so the words don't move. */
.done {
  position: relative;
  color: var(--good);
  list-style: none;

  :global(svg) { position: absolute; top: calc(0.5lh - 0.5em); left: -1.2em; width: 0.9em; height: 1em; stroke-width: 4; }
}

@media (width >= 900px) {
  .suggest { flex: 1; }
  .suggestion:has(ul) { flex-shrink: 1; min-height: 10.5rem; }
}

/* A low window, as in style.css. */
@media (width >= 900px) and (height < 900px) {
  .suggestion { padding-block: 5px; font-size: 0.875rem; line-height: 1.3; }
  .make { margin-top: 4px; }

  /* This leaves two lines for a list's first change. */
  .suggestion:has(ul) { min-height: 8.75rem; }
}

@media (width < 900px) {
  /* The most that the card adds to the dock's height, for dock.css. */
  :global(.raffle):has(.suggestion) { --card-height: 3.5rem; }
  :global(.raffle):has(.suggestion:not(.compact)) { --card-height: calc(4rem + 16svh); }

  .suggestion { width: 100%; padding: 2px 0 2px 6px; font-size: 0.875rem; line-height: 1.25; }
  .suggest :global(svg) { display: none; }
  .make { margin: 4px 6px 2px 0; }
  ul { max-height: 16svh; }

  /* With its button beside it, the card leaves the table in view. */
  .compact {
    grid-template: "words make dismiss" auto / minmax(0, 1fr) auto 2rem;
    column-gap: 2px;
    align-items: center;

    .make { margin: 0; padding-inline: 8px; }
    /* This is no larger than a finger's button, so the dock is never taller for it. */
    .withheld { width: 7.5rem; padding: 0; font-weight: 400; line-height: 1; }
    .dismiss { align-self: center; width: 2rem; min-width: 0; }
    .proposal:has(ul) { display: block; max-height: 3.75em; overflow-y: auto; }
    ul { max-height: none; }
  }
}
