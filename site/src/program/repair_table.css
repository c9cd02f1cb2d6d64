.part { display: inline-block; margin-inline-start: 6px; color: var(--muted-foreground) }
