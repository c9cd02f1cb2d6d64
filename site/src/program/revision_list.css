.changes { padding-top: 14px; border-top: 2px solid var(--foreground) }

h3 { margin: 0 0 8px; font-family: var(--font-heading); font-size: 1.5rem; break-after: avoid }
ul { margin: 0; padding: 0; list-style: none }
li { display: grid; grid-template-columns: minmax(0, 2fr) 5.5rem minmax(0, 3fr); gap: 0 16px; margin: 0; padding: 6px 0; border-top: 1px solid var(--border); overflow-wrap: anywhere; break-inside: avoid }
p { margin: 0 }

@media (max-width: 36rem) {
  li { display: block }
}
