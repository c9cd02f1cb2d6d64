.page { display: grid; grid-template: auto minmax(0, 1fr) / minmax(0, 1fr); height: 100dvh }

.masthead { display: flex; align-items: center; gap: 8px 32px; padding: 8px 20px; border-bottom: 1px solid var(--border) }
hgroup { display: grid; gap: 0 }
h1 { font-size: 1.4rem; line-height: 1.15 }
hgroup p { margin: 0; font-size: .8rem; color: var(--muted-foreground) }
.tools { display: flex; gap: 2px; margin-inline-start: auto }

main { min-height: 0 }
