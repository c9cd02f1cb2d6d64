.years { display: grid; grid-template-columns: repeat(5, minmax(7rem, 1fr)); gap: 8px; padding: 2px 16px 14px; overflow-x: auto }

.year {
  display: grid;
  grid-template-columns: auto 1fr;
  gap: 0 8px;
  align-items: end;
  padding: 8px 10px;
  border: 1px solid var(--border);
  border-radius: var(--radius);
  background: var(--card);
  text-align: start;
  font-variant-numeric: tabular-nums;
  line-height: 1.35;
}

.year:hover { border-color: var(--scaffold) }
.year[aria-pressed=true] { border-color: var(--scaffold); box-shadow: 0 0 0 1px var(--scaffold) }

strong { font-family: var(--font-heading); font-size: 1.3rem; line-height: 1 }
.skyline { justify-self: end; width: 100%; max-width: 78px; fill: var(--scaffold) }

.gauge, .balance, .spent { grid-column: 1 / -1 }
.gauge { display: flex; height: 8px; margin: 4px 0 6px; background: var(--border) }
.gauge > span { transition: width .3s }
.work { background: var(--work) }
.access { background: var(--scaffold-hatch) }
.balance { font-weight: 600; font-size: .92rem }
.over { color: var(--danger-ink) }
.spent { color: var(--muted-foreground); font-size: .78rem }

/* The padding makes room for the frame, so that nothing moves. */
@media (forced-colors: active) {
  .year[aria-pressed=true] { padding: 5px 7px }
  .gauge { outline: 1px solid }
  .skyline { fill: ButtonText }
}
