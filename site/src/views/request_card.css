.request { gap: 10px; padding-top: 14px }
.request header { display: flex; align-items: center; gap: 8px }
.request header button { margin-inline: auto -8px }

.targets { display: grid; gap: 4px; padding: 0; list-style: none }
.targets li { display: flex; flex-wrap: wrap; align-items: center; gap: 0 12px; font-size: 1.45rem }
.targets strong { font-weight: 650; letter-spacing: -0.01em }
.targets strong:last-child { flex: 1 1 0 }
.targets .badge { margin-inline-start: auto; font-size: 0.9rem }

.kit {
  display: grid;
  grid-template-columns: repeat(3, auto);
  gap: 12px;
  margin-top: 6px;
  padding-top: 14px;
  border-top: 1px dashed var(--input);
}

.kit > div { display: block }
.kit dt, .kit dd + dd { color: var(--muted-foreground); font-size: 0.85rem; font-weight: 400 }
.kit dd { font-size: 1.1rem; font-weight: 600 }
