.help { width: 50rem; max-width: calc(100vw - 24px) }

h2 { margin: 0; font-family: var(--font-heading); font-size: 1.6rem; outline: none }
h3 { margin: 14px 0 2px; font-size: 1rem }
p { margin: 0 }
.parts { display: grid; grid-template-columns: 1fr 16rem; gap: 32px; margin: 0 }
footer { display: flex; justify-content: end }

@media (max-width: 44rem) {
  .parts { display: block }
  .keys { display: none }
}
