.elevation { display: block; width: 100%; user-select: none }

.scales text { fill: var(--muted-foreground); font-size: 14px }
.guide { stroke: var(--ink); stroke-width: .6; stroke-dasharray: 1 5; opacity: .6 }
.ground { stroke: var(--ink); stroke-width: 3 }
.tick { stroke: var(--ink); stroke-width: .8 }

/* This one is drawn small, so its figures are larger and its scaffold is bolder. */
.placing { overflow: visible }
.placing .scales text { font-size: 26px }
.placing :global(.missing) { fill: currentColor; fill-opacity: .3; stroke-width: 4; stroke-dasharray: 9 6 }

@media (forced-colors: active) {
  .scales text { fill: CanvasText }
}
