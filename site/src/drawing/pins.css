.head { fill: var(--urgency); stroke: var(--paper); stroke-width: 2.4; stroke-linejoin: round; paint-order: stroke }
.streak { fill: var(--urgency); opacity: .75; pointer-events: none }
.leader { stroke: var(--foreground); stroke-width: 1.2; opacity: .6 }

.deferred .head { fill: var(--paper); stroke: var(--urgency); stroke-width: 1.2; paint-order: normal }
.deferred .streak { opacity: .3 }
.halo { fill: color-mix(in srgb, var(--returned) 35%, var(--paper)); stroke: var(--returned); stroke-width: 3 }
.seal { fill: var(--scheduled); stroke: var(--paper); stroke-width: 1.2 }
.year { fill: var(--paper); font-size: 12px; font-weight: 700 }
.other-year .seal { fill: var(--paper); stroke: var(--scheduled) }
.other-year .year { fill: var(--scheduled) }

.pin { cursor: pointer; outline: none }
.target { fill: transparent }
.pin:is(:hover, :focus-visible) .target { stroke: var(--foreground); stroke-width: 1.5 }

.spotlight { fill: none; stroke: var(--foreground); stroke-width: 2.5; pointer-events: none }

.symbol { flex: none; width: 20px; height: 20px; overflow: visible }

@media (prefers-reduced-motion: no-preference) {
  .ripple { animation: ripple .9s ease-out 2 }
}

@keyframes ripple { to { scale: 3; opacity: 0; stroke-width: 0 } }
