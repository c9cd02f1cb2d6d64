.finished { display: grid; gap: 14px; justify-items: start; margin: auto 0; padding: 32px }

h2 { margin: 0; font-family: var(--font-heading); font-size: 1.7rem }
p { margin: 0 }
.caution { color: var(--danger-ink); font-weight: 600 }
