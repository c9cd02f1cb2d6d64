.year-sheet { display: grid; grid-template-columns: minmax(0, 2fr) minmax(0, 3fr); gap: 12px 28px; align-items: start; padding-top: 14px; border-top: 2px solid var(--foreground) }

header { display: flex; flex-wrap: wrap; grid-column: 1 / -1; align-items: center; gap: 6px 18px }
h3 { order: -2; margin: 0 auto 0 0; font-family: var(--font-heading); font-size: 1.8rem }
.balance {  text-align: end }
.over { color: var(--danger-ink) }

figure { margin: 0; padding: 10px 14px; border-radius: var(--radius); background: var(--paper); break-inside: avoid }
figcaption { margin-top: 8px; color: var(--foreground); font-size: .85rem; text-align: start }
.runs { columns: 13rem; column-gap: 28px; margin: 4px 0 0; padding: 0; list-style: none; font-variant-numeric: tabular-nums }
.runs li { display: flex; justify-content: space-between; margin: 0 }

.nothing { grid-column: 1 / -1; margin: 0; color: var(--muted-foreground) }
.sum { margin: 10px 0 0; text-align: end }
.sum strong { font-size: 1.15rem }
.whose { display: none }

@media (max-width: 68rem) {
  .year-sheet { grid-template-columns: minmax(0, 1fr) }
}

@media (max-width: 36rem) {
  header { justify-content: space-between }
  h3 { width: 100% }
}

@media print {
  .year-sheet { display: block; padding-bottom: 16px }
  .year-sheet:has(figure) { break-before: page }
  figure { margin: 10px 0 }

  /* A long year runs onto another page, which doesn't have its heading. */
  .whose { display: inline }

  /* Chromium doesn't always honor `break-before: avoid` just after a table, but does between its
     rows. So the sum lies over an empty row, which stays with the last job. */
  .jobs { --sum-room: 4rem }
  .jobs :global(tr) { break-inside: avoid }
  .jobs :global(tbody)::after { content: ""; display: table-row; height: var(--sum-room); break-before: avoid; break-inside: avoid }
  .sum { position: relative; margin-top: calc(10px - var(--sum-room)); break-before: avoid; break-inside: avoid }
}
