.suggest { flex: 1; }

.suggestion {
  display: grid;
  flex: none;
  order: -1;
  grid-template: "words dismiss" minmax(0, 1fr) "make make" auto / minmax(0, 1fr) auto;
  column-gap: 4px;
  padding: 8px 6px 8px 12px;
  border: 2px dashed var(--suggested);
  border-radius: 12px;
  background: var(--card);
}

.proposal { grid-area: words; display: flex; flex-direction: column; justify-content: center; }
.make { grid-area: make; margin: 8px 6px 0 0; }
.dismiss { grid-area: dismiss; align-self: start; }

ul { margin: 4px 0 0; padding-left: 1.2em; overflow-y: auto; }
li { margin: 0; }

@media (width >= 900px) {
  .suggestion:has(ul) { flex-shrink: 1; min-height: 10.5rem; }
}

@media (width < 900px) {
  ul { max-height: 16svh; }
}
