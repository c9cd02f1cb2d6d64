.register { max-width: 84rem; margin: 0 auto; padding: 24px 20px 48px }

header { display: flex; flex-wrap: wrap; align-items: center; justify-content: space-between; gap: 8px; margin-bottom: 16px }
h2 { margin: 0; font-family: var(--font-heading); font-size: 1.9rem }
.repair { color: var(--primary-text) }
.title { display: block; min-width: 13rem }
