.agenda { display: flex; flex: 1; flex-direction: column; min-height: 9rem; border-top: 1px solid var(--border) }

header { display: flex; flex-wrap: wrap; align-items: center; gap: 4px 10px; padding: 8px 18px }
header button { margin-inline-start: auto }
h3 { margin: 0; font-size: .95rem }
.tally { font-size: .82rem }

ol { flex: 1 1 0; margin: 0; padding: 0 10px 8px; overflow-y: auto; list-style: none }
li { margin: 0 }
li button { display: grid; grid-template-columns: auto minmax(0, 1fr) auto; align-items: center; gap: 0 6px; width: 100%; padding: 3px 8px; line-height: 1.25; border-radius: var(--radius); text-align: start }
li button > :global(.symbol) { grid-row: span 2 }
li button:hover, li button[aria-current=true] { background: var(--muted) }

.title { grid-column: 2 / -1; overflow: hidden; font-size: .88rem; text-overflow: ellipsis; white-space: nowrap }
.where { grid-column: 2; white-space: normal }
small { color: var(--muted-foreground); font-size: .76rem; white-space: nowrap }
.returned { color: var(--returned); font-weight: 700 }

/* The padding makes room for the frame, so that nothing moves. */
@media (forced-colors: active) {
  li button[aria-current=true] { padding: 0 5px }
}
