.scaffolding { pointer-events: none; color: var(--scaffold) }

.netting { fill: currentColor; opacity: .17 }
.shared .netting { opacity: .36 }
.brace { stroke: currentColor; stroke-width: 1; opacity: .7 }
.poles { stroke: currentColor; stroke-width: 1.8 }
.boards { stroke: currentColor; stroke-width: 3 }

.missing { fill: var(--paper); fill-opacity: .45; stroke: currentColor; stroke-width: 1.5; stroke-dasharray: 4 4 }

@media screen and (prefers-reduced-motion: no-preference) {
  .lift { animation: go-up .2s both }
}

@keyframes go-up { from { opacity: 0 } }
