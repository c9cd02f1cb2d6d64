.register { max-width: 84rem; margin: 0 auto; padding: 24px 20px 48px }

h2 { margin: 0 0 16px; font-family: var(--font-heading); font-size: 1.9rem }
.repair { color: var(--primary-text) }
