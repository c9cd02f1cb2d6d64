.meeting { display: grid; grid-template-columns: minmax(0, 1fr) 27rem; height: 100% }

.board { display: grid; grid-template-rows: minmax(0, 1fr) auto; min-height: 0; background: var(--paper) }
.sheet { position: relative; min-height: 0 }

aside { display: flex; flex-direction: column; min-height: 0; overflow-y: auto; border-left: 1px solid var(--border) }
