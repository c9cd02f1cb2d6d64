.deferrals { display: grid; grid-template-columns: minmax(0, 1fr); grid-column: 1 / -1; gap: 8px; padding: 12px 16px; border-left: 3px solid var(--danger-ink); background: color-mix(in srgb, var(--danger-ink) 6%, transparent) }
h4 { margin: 0; font-size: 1rem }
p { margin: 0 }
.muted { font-size: .85rem }

@media print {
  .deferrals { display: none }
}
