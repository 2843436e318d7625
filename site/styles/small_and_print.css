/* On a narrow screen the page scrolls as a whole, and the answers come before the grid. */
@media screen and (max-width: 62rem) {
  .app { grid-template: "masthead" "outlook" "workspace" / minmax(0, 1fr); height: auto }
  .outlook { display: grid; grid-template-columns: repeat(auto-fit, minmax(17rem, 1fr)); width: auto; padding: 0.75rem 0.75rem 0 }
  .workspace { padding: 0.75rem }
  .sheet { max-height: calc(100dvh - 9rem) }
}

/* On a short screen the grid keeps room for its headings and three rows, and the rest scrolls. */
@media screen and (max-height: 42rem) {
  .workspace { overflow-y: auto }
  .sheet { min-height: 12.5rem }
}

@media screen and (max-width: 40rem) {
  .masthead { flex-wrap: wrap; gap: 0.4rem; padding-inline: 0.75rem }
  .masthead hgroup { flex-basis: calc(100% - 3rem) }
  .masthead > button:last-of-type { margin-inline-start: auto }
  .toolbar > :first-child { flex-basis: 100%; width: 100%; max-width: none }

  /* Its height is fixed, so that the grid doesn't move under a finger as the words change. */
  .inspector { flex-direction: column; align-items: stretch; justify-content: space-between; min-height: 6.4rem; padding: 0.5rem 0.6rem }
  .inspector.with-payers { min-height: 9.4rem }
  .inspector .actions { overflow-x: auto }
  .inspector .actions { gap: 0.25rem }
  .inspector .actions :is(button, label) { font-size: 0.82rem }
  .inspector .actions > button { padding-inline: 0.35rem }
  .inspector .actions svg { display: none }

  .sheet { --name-width: 6.8rem }
  .sheet .name .words { max-width: 6rem; white-space: normal; line-height: 1.15 }
  .sheet tfoot th { white-space: normal; line-height: 1.1 }

  /* In the list of places, her name has a line to itself, above her school and cost. */
  dialog.naming { padding: 1rem }
  .naming tbody tr:has(input) { display: grid; grid-template-columns: auto minmax(0, 1fr) auto; align-items: center; gap: 0.35rem 0.6rem; padding-block: 0.5rem }
  .naming tbody tr > * { order: 0; min-width: 0; margin: 0 }
  .naming tbody tr > :has(input) { grid-column: 2 / -1 }
  .naming tbody tr > :has(select) { grid-column: 2 }
  .naming tbody tr::before, .naming tbody tr::after, .naming tbody tr > :has(input, select)::before { display: none }
}

@page { size: landscape; margin: 12mm }

@media print {
  body { background: none; print-color-adjust: exact }
  .app { display: block; height: auto }
  .masthead > button, .toolbar, .inspector, .unread, .promise button, .promise input, [role="tablist"] { display: none }
  .outlook { display: grid; grid-template-columns: 1fr 1fr; width: auto; padding: 0.75rem 0 0; overflow: visible; break-inside: avoid }
  .workspace, [role="tabpanel"] { display: block; padding: 0.4rem 0; overflow: visible !important }
  .sheet { overflow: visible; border: 0; --name-width: 0 }

  /* Paper can't scroll, so a grid of many years is drawn smaller. */
  .sheet table { zoom: min(1, 11 / var(--years)); font-size: 0.7rem }
  .sheet :is(thead, tfoot), .sheet tr > :first-child { position: static }
  .sheet tr > .name { position: relative }
  .sheet tfoot { display: table-row-group }
  .sheet tr { break-inside: avoid }
  .sheet thead .year { min-width: 0 }
  .sheet :is(.cost, tfoot th, tfoot td) { font-size: 0.65rem }
  .sheet :is(.ribbon, tfoot .amount) { padding-inline: 0.2rem }
  .sheet td[aria-selected]::after, .cell-editor, .sheet [role="listbox"] { display: none }
}
