.suggestion {
  display: grid;
  grid-template: "words dismiss" minmax(0, 1fr) "make make" auto / minmax(0, 1fr) auto;
  column-gap: 4px;
  padding: 10px 6px 10px 12px;
  border: 2px dashed var(--suggested);
  border-radius: 12px;
  background: var(--card);
}

.proposal { grid-area: words; display: grid; grid-template-rows: auto minmax(0, 1fr); align-self: center; max-height: 100%; }
.make { grid-area: make; margin: 8px 6px 0 0; }
.dismiss { grid-area: dismiss; }

ul { max-height: 24svh; margin: 4px 0 0; padding-left: 1.2em; overflow-y: auto; }
li { margin: 0; }
