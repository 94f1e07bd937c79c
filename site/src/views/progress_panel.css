.progress { gap: 10px }
.progress h2 { font-size: 1.05rem }
.progress ul { display: grid; gap: 8px; padding: 0; list-style: none }
.progress li { display: grid; grid-template-columns: minmax(0, 1fr) auto auto; gap: 10px; align-items: center }
.progress b { display: block; font-weight: 600 }

.standing, .note, .pending { color: var(--muted-foreground); font-size: 0.85rem }
.owed { color: var(--warning); font-weight: 600 }
.note button { font-size: inherit }

.minimum { display: flex; flex-wrap: wrap; align-items: center; gap: 0 10px; padding-top: 12px; border-top: 1px dashed var(--input) }
.minimum label { font-weight: 600 }
.minimum select { width: auto }

/* The drops deepen in pairs, a pair for each level. */
.drops { display: flex; gap: 4px }
.drop { --shade: #8cc0ee; width: 11px; height: 11px; border: 1px solid var(--input); border-radius: 0 50% 50% 50%; rotate: 45deg }
.drop:nth-child(n + 3) { --shade: #4b8fe0 }
.drop:nth-child(n + 5) { --shade: #2a56d0 }
.drop:nth-child(odd) { margin-inline-start: 4px }
.earned { border-color: var(--shade); background: var(--shade) }
