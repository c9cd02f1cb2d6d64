.head { fill: var(--urgency); stroke: var(--paper); stroke-width: 2.4; stroke-linejoin: round; paint-order: stroke }
.streak { fill: var(--urgency); opacity: .75 }
