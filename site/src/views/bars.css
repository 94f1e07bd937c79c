/* The figure's color is the dye's, which its bars take as currentColor. */
.bars {
  display: grid;
  grid-template-columns: auto minmax(0, 1fr) auto;
  gap: 6px 12px;
  align-items: center;
  padding: 10px 12px;
  border-radius: var(--radius);
  background: #f5f7f9;
  font-size: 0.85rem;
}

.label { color: #566370 }
.reading { color: #1b2530; font-weight: 600 }

.bar { position: relative; display: flex; height: 22px; min-width: 4px; overflow: hidden; border-radius: 4px; outline: 1px solid #8d9aa6 }
.fill-dye { min-width: 2px; background: currentColor }
.fill-water { background: #fff }
.fill-unnoticed { background: repeating-linear-gradient(135deg, #ffe2a8 0 4px, #f2b544 4px 6px) }
.rules { position: absolute; inset: 0; background-image: linear-gradient(to left, #8d9aa6 1px, transparent 0) }

@media (width < 560px) {
  .bars { grid-template-columns: minmax(0, 1fr) auto; grid-auto-flow: dense; gap: 4px }
  .bar { grid-column: 1 / -1 }
}
