.defect-form { width: 68rem; max-width: calc(100vw - 16px); max-height: calc(100dvh - 16px); padding: 0; scroll-padding-bottom: 7rem }

form { display: grid; grid-template-columns: minmax(0, 3fr) minmax(17rem, 2fr); gap: 10px 24px; align-items: start; max-width: none; padding: 16px 20px 0; background: inherit }
h2, footer { grid-column: 1 / -1 }
h2 { margin: 0; font-family: var(--font-heading); font-size: 1.6rem }
.fields { display: grid; grid-template-columns: repeat(6, minmax(0, 1fr)); gap: 10px }

/* The drawing and what saving would do both stay in sight while the fields scroll. */
figure { position: sticky; top: 0; z-index: 1; margin: 0; padding: 6px 10px; border-radius: var(--radius); background: var(--paper) }
figure > :global(svg) { max-height: 55dvh }
figcaption { margin: 0; color: var(--scaffold); font-size: .85rem; text-align: center }
footer { position: sticky; bottom: 0; z-index: 1; display: flex; flex-flow: row wrap; align-items: center; justify-content: end; gap: 4px 8px; margin: 0; padding: 10px 0 12px; border-top: 1px solid var(--border); background: inherit }

.outcome { flex: 1 1 16rem; margin: 0; line-height: 1.3 }
.outcome strong { color: var(--danger-ink) }

@media (width < 36rem) {
  .defect-form { scroll-padding-top: calc(22dvh + 4rem) }
  form { grid-template-columns: minmax(0, 1fr); padding: 10px 12px 0 }
  figure > :global(svg) { max-height: 22dvh }
  .outcome { flex-basis: 100% }
}
