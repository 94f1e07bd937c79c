.rules { display: grid; grid-template-columns: repeat(auto-fit, minmax(190px, 1fr)); gap: 8px; padding: 0; list-style: none }
.rules li { display: grid; grid-template-columns: auto 1fr; gap: 0 8px; align-content: start; align-items: center; padding: 10px 12px; border-radius: var(--radius); background: var(--muted) }
.rules :global(svg) { color: var(--primary-text) }
.rules span { grid-column: 1 / -1; color: var(--muted-foreground); font-size: 0.85rem }

.hints { display: grid; gap: 12px }
.hints button { justify-self: start }
.hint { display: grid; gap: 8px; padding-inline-start: 14px; border-inline-start: 3px solid var(--primary-text) }
