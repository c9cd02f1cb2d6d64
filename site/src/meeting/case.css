.case { display: grid; gap: 4px; padding: 14px 18px; outline: none }

header { display: flex; align-items: center; justify-content: space-between }
h2 { margin: 0; font-family: var(--font-heading); font-size: 1.4rem; line-height: 1.2 }
p { margin: 0 }
.place, .remedy, dt, .split-up { color: var(--muted-foreground) }
.place { font-size: .85rem }

.facts { display: flex; gap: 22px; margin: 6px 0 12px }
.facts dt { font-size: .75rem }
.facts dd { margin: 0; font-weight: 600; font-size: .92rem }

.verdicts { display: grid; gap: 5px }

.verdict {
  position: relative;
  display: grid;
  grid-template: "when bar total" auto "when split caution" auto / 3rem 1fr 5.4rem;
  gap: 0 8px;
  align-items: center;
  min-height: 46px;
  padding: 4px 10px;
  border: 1px solid var(--border);
  border-radius: var(--radius);
  background: var(--card);
  text-align: start;
  font-variant-numeric: tabular-nums;
  line-height: 1.25;
}

.verdict:hover { border-color: var(--scaffold); background: color-mix(in srgb, var(--scaffold) 7%, var(--card)) }
.verdict.suggested { border-color: var(--scaffold); box-shadow: 0 0 0 1px var(--scaffold) }
.verdict[aria-current=true] { background: color-mix(in srgb, var(--scheduled) 15%, var(--card)) }
.deferral { grid-template: "when split" auto / 3rem 1fr; min-height: 38px }

.when { grid-area: when; font-family: var(--font-heading); font-size: 1.15rem }
.total { grid-area: total; text-align: end }
.split-up { grid-area: split; font-size: .78rem }
.shared { color: var(--scheduled); font-weight: 700 }
.caution { grid-area: caution; text-align: end; white-space: nowrap; font-size: .75rem; color: var(--danger-ink) }

.bar { grid-area: bar; display: flex; height: 8px }
.bar > span { transition: width .25s }
.work { background: var(--work) }
.access { background: var(--scaffold-hatch) }

.suggestion {
  position: absolute;
  top: -8px;
  left: 8px;
  padding: 0 6px;
  border-radius: 8px;
  background: var(--scaffold);
  color: var(--paper);
  font-size: .68rem;
  font-weight: 700;
  line-height: 14px;
}

.advice { min-height: 2.8em; margin-top: 6px; font-size: .88rem; line-height: 1.4 }

.standing { display: flex; justify-content: space-between; padding: 5px 10px; border-radius: var(--radius); background: var(--muted); font-size: .85rem }
.standing.returned { background: color-mix(in srgb, var(--returned) 12%, transparent); color: var(--returned); font-weight: 600 }

/* The padding makes room for the frame, so that nothing moves. */
@media (forced-colors: active) {
  .verdict[aria-current=true] { padding: 1px 7px }
}
