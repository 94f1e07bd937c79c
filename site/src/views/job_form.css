.opener { justify-self: start; margin-top: 4px }

.job { display: grid; gap: 12px }
.job h3 { padding-top: 12px; border-top: 1px dashed var(--input); font-size: 1rem }
.job h3 small { margin-inline-start: 6px; font-family: var(--font-sans); font-weight: 400 }

.pair { display: flex; gap: 10px; align-items: start }
.figure { display: grid; flex: 1 1 0; grid-template-columns: minmax(0, 1fr); gap: 4px; min-width: 0 }
.figure:has(select) { flex-basis: 44px }
.figure select { flex: none; width: 5.6em; max-width: none; padding-inline-start: 0 }
.figure .input:has([aria-invalid="true"]) { border-color: var(--destructive) }
.figure .input, .figure input { width: 100%; min-width: 0 }
.figure input { padding-inline: 6px 4px; text-align: end }
.typo { color: var(--destructive); font-size: 0.85rem }

@media (width < 560px) {
  :global(dialog):has(.job) { padding: 14px }
}
