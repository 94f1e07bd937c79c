.results { padding-top: 8px }
.results :global([role="tabpanel"]) { padding: 0 }
.results :global(.briefing) { padding: 0; border: 0; box-shadow: none }

.playing { display: flex; flex-wrap: wrap; align-items: center; justify-content: space-between; gap: 4px; padding-block: 14px }

.working-plan { display: grid; gap: 12px }
.working-plan header { display: flex; flex-wrap: wrap; align-items: center; justify-content: space-between; gap: 10px }
.working-plan ol { display: grid; gap: 12px; padding: 0; list-style: none }
.working-plan li { padding-inline-start: 14px; border-inline-start: 3px solid var(--border); transition: border-color 0.3s }
.working-plan li.current { border-color: var(--primary-text) }
.working-plan li p { color: var(--muted-foreground) }
