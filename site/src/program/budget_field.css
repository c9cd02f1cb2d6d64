label { display: flex; align-items: center; gap: 6px; color: var(--muted-foreground); font-weight: 400 }
input { width: 8rem; text-align: end }

/* Where there's room this goes before the field, so that nothing moves under the pointer. */
.notice { display: flex; flex-wrap: wrap; order: -1; align-items: center; gap: 4px 12px }
p { margin: 0 }
.refusal { color: var(--danger-ink) }

@media (max-width: 60rem) {
  .notice { order: 1; width: 100% }
  .notice:not(:has(p)) { position: absolute; width: 0 }
}

@media print {
  .notice { display: none }
}
