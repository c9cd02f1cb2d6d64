/* An ink drawing with a light wash. The pieces come from masonry.stet, so they're matched globally. */
.cathedral { stroke-width: .7; stroke-linejoin: round }
.textures { position: absolute; width: 0; height: 0 }
.joint { fill: none; stroke: var(--ink); stroke-width: .5; opacity: .16 }

.cathedral :global(.stone) { fill: var(--stone); stroke: var(--ink) }
.cathedral :global(.dressed) { fill: var(--dressed-stone); stroke: var(--ink) }
.cathedral :global(.lead) { fill: var(--lead); stroke: var(--ink) }
.cathedral :global(.glass) { fill: var(--glass) }
.cathedral :global(.oak) { fill: var(--oak); stroke: var(--ink) }
.cathedral :global(.shade) { fill: var(--shadow) }
.cathedral :global(.niche) { fill: var(--shadow); stroke: var(--ink) }
.cathedral :global(.dial) { fill: var(--glass); stroke: var(--gilt); stroke-width: 2 }

.cathedral :global(.line) { fill: none; stroke: var(--ink) }
.cathedral :global(.coping) { fill: none; stroke: var(--ink); stroke-width: 2.2 }
.cathedral :global(.tracery) { fill: none; stroke: var(--dressed-stone); stroke-width: 1.6 }
.cathedral :global(.gilt) { fill: none; stroke: var(--gilt); stroke-width: 2 }
.cathedral :global(.cresting) { stroke: var(--ink); stroke-width: 5; stroke-dasharray: 1 4 }
.cathedral :global(.piercing) { stroke: var(--ink); stroke-width: 4; stroke-dasharray: 0 8; stroke-linecap: round; opacity: .45 }
