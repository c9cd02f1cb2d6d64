.deferral-list, .list-deferred { grid-column: 1 / -1; padding: 10px 16px; border: 1px solid var(--border); border-left: 3px solid var(--danger-ink) }
.deferral-list { display: grid; grid-template-columns: minmax(0, 2fr) minmax(0, 3fr); gap: 10px 28px }
.list-deferred { border-left-color: var(--scheduled); scroll-margin: 8rem }

h4 { margin: 4px 0; font-size: 1rem }
p { margin: 0 }
.why { color: var(--muted-foreground) }
footer { display: flex; flex-wrap: wrap; grid-column: 1 / -1; align-items: center; justify-content: end; gap: 8px 16px }

@media (max-width: 68rem) {
  .deferral-list { grid-template-columns: minmax(0, 1fr) }
}

@media print {
  .deferral-list, .list-deferred { display: none }
}
