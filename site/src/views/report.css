.report { display: grid; gap: 16px }

.verdict { display: flex; flex-wrap: wrap; align-items: center; gap: 10px }
.verdict > :global(svg) { width: 26px; height: 26px; color: var(--warning) }
.verdict.accepted > :global(svg) { color: var(--success) }
.verdict h2 { margin-inline-end: auto }

.stale { padding: 8px 12px; border-radius: var(--radius); background: var(--secondary) }

.finding { display: grid; gap: 8px; padding-inline-start: 14px; border-inline-start: 3px solid var(--warning-mark) }
.finding h3 { font-size: 1.05rem }
.advice { display: flex; gap: 8px; color: var(--primary-text); font-weight: 550 }
.advice > :global(svg) { flex: none; margin-top: 3px }
.consequence { color: var(--muted-foreground) }
