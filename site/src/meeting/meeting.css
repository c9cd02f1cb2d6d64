.meeting { display: grid; grid-template-columns: minmax(0, 1fr) 27rem; height: 100% }

.board { display: grid; grid-template-rows: auto minmax(0, 1fr) auto auto; grid-template-columns: minmax(0, 1fr); min-height: 0; background: var(--paper) }
.sheet { position: relative; min-height: 0; margin: 0 12px 4px }

header { display: flex; justify-content: space-between; gap: 24px; padding: 12px 20px 0 }
.minute { max-width: 36rem; margin: 0; font-family: var(--font-heading); font-size: 1.12rem; line-height: 1.35 }
.caption { display: grid; flex: none; align-content: start; margin: 0; text-align: end; color: var(--scaffold) }
.caption strong { font-family: var(--font-heading); font-size: 2.3rem; font-weight: 400; line-height: 1 }
.caption span { font-size: .88rem }

aside { display: flex; flex-direction: column; min-height: 0; overflow-y: auto; border-left: 1px solid var(--border) }
