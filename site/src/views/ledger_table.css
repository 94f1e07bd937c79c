.ledger { gap: 10px }
.ledger h2 { font-size: 1.05rem }
.ledger :global(tr) { --row-background: var(--card) }
.ledger :global(th) { background: var(--card) }
.ledger :global(tr:has(.faulty)) { --row-background: var(--warning-soft) }
.expected { color: var(--warning); font-weight: 600 }
.balance { color: var(--muted-foreground); font-size: 0.85rem }
