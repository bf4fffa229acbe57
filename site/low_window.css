/* Beside the table, the panel has to hold a suggestion, the advice and the knife at once. In a low
   window it's always set closer, so that nothing has to move when they come. */
@media (width >= 900px) and (height < 900px) {
  .page .raffle {
    row-gap: 6px;

    .brief p { font-size: 0.875rem; line-height: 1.3; }
    .scorecard { gap: 4px; padding: 8px 12px 2px; }
    .prizes { grid-template-columns: repeat(3, auto); justify-content: space-between; }
    .prizes li { display: flex; align-items: center; gap: 3px; font-size: 0.75rem; }
    .prizes svg { width: 20px; }
    .best { min-height: 2rem; padding-top: 0; }
    .dock { gap: 6px; }
    .advice, .suggestion { padding-block: 5px; font-size: 0.875rem; line-height: 1.3; }
    .make { margin-top: 4px; }
    .knife { gap: 6px; padding: 6px; }

    /* This leaves two lines for a list's first change. */
    .suggestion:has(ul) { min-height: 8.75rem; }
  }
}

/* A finger's larger buttons leave no room here for the advice as well. */
@media (width >= 900px) and (height < 720px) and (pointer: coarse) {
  .dock:has(.suggestion):has(.knife) .advice { order: 1; }
}
