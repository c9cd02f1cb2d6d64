label { display: flex; align-items: center; gap: 6px; color: var(--muted-foreground); font-weight: 400 }
input { width: 8rem; text-align: end }

/* Where there's room this goes before the field, so that nothing moves under the pointer. */
.notice { order: -1; margin: 0 }
.refusal { color: var(--danger-ink) }

@media (max-width: 60rem) {
  .notice { order: 1; width: 100% }
}

@media print {
  .notice { display: none }
}
