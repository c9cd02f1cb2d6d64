.meeting { display: grid; grid-template-columns: minmax(0, 1fr) clamp(24rem, 33vw, 27rem); height: 100% }

.board { display: grid; grid-template-rows: auto minmax(0, 1fr) auto auto; grid-template-columns: minmax(0, 1fr); min-height: 0; background: var(--paper) }
.sheet { position: relative; min-height: 0; margin: 0 12px 4px }

header { display: flex; justify-content: space-between; gap: 24px; padding: 10px 20px 4px }
.sheet :global(.zoomable-buttons) { inset: 8px 8px auto auto }

.minute { max-width: 44rem; margin: 0; font-family: var(--font-heading); font-size: 1.08rem; line-height: 1.35 }
.caption { display: grid; flex: none; align-content: start; margin: 0; text-align: end; color: var(--scaffold) }
.caption strong { font-family: var(--font-heading); font-size: 2.3rem; font-weight: 400; line-height: 1 }
.caption span { font-size: .88rem }

aside { display: flex; flex-direction: column; min-height: 0; overflow-y: auto; border-left: 1px solid var(--border) }

/* On a narrow screen the verdicts come straight under the drawing, so that both are in sight. */
@media (width < 60rem) {
  .meeting { display: flex; flex-direction: column; height: auto }
  .board, aside { display: contents }
  header, .sheet { background: var(--paper) }
  header { gap: 12px; padding: 10px 16px 0 }
  .minute { min-height: 4.05em; font-size: .95rem }
  .caption { width: 7rem }
  .caption strong { font-size: 1.6rem }
  .caption span { font-size: .75rem; line-height: 1.2 }
  .sheet { margin: 0; aspect-ratio: 1276 / 698 }
  .sheet :global(.zoomable-buttons) { top: 2px }
  .board > :global(:is(.years, .legend)) { order: 1 }
  aside > :global(.agenda) { order: 2; flex: none; height: 22rem }
}
