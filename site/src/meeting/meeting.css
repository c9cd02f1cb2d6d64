.meeting { display: grid; grid-template-columns: minmax(0, 1fr) 27rem; height: 100% }

.board { display: grid; grid-template-rows: minmax(0, 1fr) auto auto; grid-template-columns: minmax(0, 1fr); min-height: 0; background: var(--paper) }
.sheet { position: relative; min-height: 0; margin: 8px 12px 4px }

.caption { position: absolute; top: 4px; right: 12px; display: grid; margin: 0; text-align: end; color: var(--scaffold); pointer-events: none }
.caption strong { font-family: var(--font-heading); font-size: 2.6rem; font-weight: 400; line-height: 1 }
.caption span { font-size: .88rem }

aside { display: flex; flex-direction: column; min-height: 0; overflow-y: auto; border-left: 1px solid var(--border) }
