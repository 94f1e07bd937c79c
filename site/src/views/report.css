.verdict { display: flex; flex-wrap: wrap; align-items: center; gap: 10px }
.verdict > :global(svg) { width: 26px; height: 26px; color: var(--warning) }
.verdict.accepted > :global(svg) { color: var(--success) }
.verdict h2 { margin-inline-end: auto }

.stale { padding: 8px 12px; border-radius: var(--radius); background: var(--secondary) }
