.program { display: grid; grid-template-columns: minmax(0, 1fr); gap: 22px; max-width: 84rem; margin: 0 auto; padding: 24px 20px 48px }

header { display: flex; flex-wrap: wrap; align-items: center; gap: 8px }
h2 { margin: 0 auto 0 0; font-family: var(--font-heading); font-size: 1.9rem }

.totals { display: grid; grid-template-columns: repeat(auto-fit, minmax(9.5rem, 1fr)); gap: 12px; margin: 0 }
dt { color: var(--muted-foreground); font-size: .85rem }
dd { margin: 0; font-family: var(--font-heading); font-size: 1.9rem; line-height: 1.2; overflow-wrap: anywhere }
.note { margin: -10px 0 0; color: var(--muted-foreground); font-size: .85rem }
.saved { color: var(--scheduled) }

.risks { padding: 12px 16px; border-left: 3px solid var(--danger-ink); background: color-mix(in srgb, var(--danger-ink) 6%, transparent) }
h3 { margin: 0 0 6px; font-size: 1rem }
ul { columns: 31rem; margin: 0; padding: 0; list-style: none }
li { display: flex; flex-wrap: wrap; align-items: baseline; gap: 0 8px; margin: 0; padding: 2px 0; break-inside: avoid }
li :global(.urgency) { width: 6rem }
li button { max-width: 100%; text-align: start }
small { color: var(--muted-foreground) }

@media (max-width: 36rem) {
  li { display: grid; grid-template-columns: auto 1fr; padding: 5px 0 }
  li :global(.urgency) { width: auto }
  li button { grid-area: 1 / 1 / 2 / -1; justify-self: start; text-align: start }
}

@media print {
  .program { display: block; padding: 0 }
  .program > * { margin-bottom: 20px }
  header button { display: none }
}
