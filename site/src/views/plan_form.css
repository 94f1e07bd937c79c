.plan { gap: 8px }
.plan > .row { margin-top: 8px }

.step {
  display: grid;
  grid-template-columns: 32px minmax(0, 1fr) minmax(0, 1fr) minmax(0, 1fr) 32px;
  gap: 4px 8px;
  align-items: center;
}

.step select, .step .input, .step input { width: 100%; min-width: 0 }
.step input { text-align: end }
.step button { width: 32px; min-width: 0 }
.headings { color: var(--muted-foreground); font-size: 0.8rem }

.letter {
  display: grid;
  place-items: center;
  width: 30px;
  height: 30px;
  border-radius: 50%;
  background: var(--secondary);
  font-weight: 700;
}

.faulty .letter { background: var(--warning-soft); color: var(--warning); box-shadow: 0 0 0 2px var(--warning-mark) }
.typo { grid-column: 2 / -1; color: var(--destructive); font-size: 0.85rem }

@media (width < 560px) {
  .step { grid-template-columns: 30px minmax(0, 1fr) 104px minmax(0, 1fr) 32px; column-gap: 5px }
  .unit { display: none }
}

@media (width >= 560px) {
  .heading-unit { display: none }
}
