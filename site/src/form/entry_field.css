/* The form's grid has six columns. */
div { grid-column: span 6; min-width: 0 }
.field-from, .field-to, .field-height { grid-column: span 2 }
.field-urgency, .field-worsening { grid-column: span 3 }

label { gap: 2px }
input, select { width: 100%; min-width: 0 }
small { display: block; margin-top: 2px; color: var(--danger-ink); line-height: 1.25 }
