.room-bar { position: relative; display: flex; height: 1.1rem; background: var(--secondary) }
.room-bar span { background: var(--mark); transition: width 0.25s }
.room-bar i { position: absolute; inset-block: -4px; width: 2px; background: var(--post-red) }

.ledger { display: grid; gap: 0.25rem; margin: 0; font-variant-numeric: tabular-nums }
.ledger div { display: flex; justify-content: space-between; gap: 1rem }
.ledger dt { color: inherit; font: inherit }
.ledger dd { margin: 0 }
.total { padding-top: 0.3rem; border-top: 1px solid var(--input); font-weight: 700 }
