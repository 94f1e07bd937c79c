/* Color is judged against white, so the light box stays light in dark mode. */
.rack {
  --headroom: 92px;
  --glass-height: 170px;
  container: rack / inline-size;
  position: relative;
  display: flex;
  gap: 0;
  padding: 0;
  overflow: hidden;
  color: #1b2530;
  background: radial-gradient(ellipse at 45% 45%, #fff 45%, #edf2f6);
}

/* The tallest arches would reach the rack's own label. */
.tall { --headroom: 124px }

.eyebrow { position: absolute; top: 9px; left: 16px; color: #566370 }

.working, .wanted {
  position: relative;
  display: flex;
  flex-basis: 0;
  min-width: 0;
  padding-top: var(--headroom);
  background: linear-gradient(#c3ccd5 0 3px, #e6ebf0 0) 0 calc(var(--headroom) + var(--glass-height) - 3px) no-repeat;
}

/* This is the rail that holds the tubes upright. */
.working::before, .wanted::before {
  content: "";
  position: absolute;
  inset: calc(var(--headroom) + 104px) 0 auto;
  height: 9px;
  border-block: 1px solid #d3dae1;
  background: #e6ebf0;
}

.working { container-type: inline-size }
.wanted { max-width: fit-content; padding-inline: 10px; border-inline-start: 1px dashed #aab5c0 }
.wanted .place { width: 110px; flex: 0 1 auto }

.place { container: place / inline-size; position: relative; display: grid; flex: 1 1 0; grid-template-columns: minmax(0, 1fr); place-content: start; justify-items: center; min-width: 0; font-size: 0.85rem }
.place figcaption { display: grid; align-content: start; justify-items: center; min-height: 84px; padding: 10px 2px; font-size: inherit; line-height: 1.4; text-align: center; overflow-wrap: anywhere; color: inherit }
.place b { display: flex; align-items: center; gap: 3px; padding-inline: 6px; border-radius: 10px; white-space: nowrap }
.faulty b { background: #ffe2a8; color: #6b3f00 }
.finished b { background: #c6efd0; color: #0f5128 }
.place b :global(svg) { width: 1em; height: 1em }
.faint { color: #566370 }

.transfer {
  position: absolute;
  bottom: calc(100% - var(--headroom) - 2px);
  margin-left: 7px;
  border: 1.5px solid #74828f;
  border-bottom: 0;
  border-radius: 50% 50% 0 0 / 100% 100% 0 0;
}

.transfer::after {
  content: "";
  position: absolute;
  right: -5.5px;
  bottom: -6px;
  border: 5px solid transparent;
  border-top: 8px solid #74828f;
  border-bottom: 0;
}

/* A volume is as high as one arch is above the next, and shrinks to be no wider than a place. */
.transfer span {
  --padding: 7px;
  --largest: 0.8rem;
  position: absolute;
  top: 0;
  left: 50%;
  z-index: 1;
  translate: -50% -50%;
  padding: 0 var(--padding);
  border: 1px solid #c3ccd5;
  border-radius: 10px;
  background: #fff;
  font-size: min(var(--largest), (100cqi / var(--places) - 2 * var(--padding) - 2px) / var(--letters) / 0.6);
  font-weight: 600;
  line-height: 13px;
  white-space: nowrap;
}

/* When a run scrolls the rack into view, the start of the result comes with it. */
@media (width < 980px) {
  .rack { scroll-margin-block: 10px min(260px, 100vh - 380px) }
}

@media (width < 700px) {
  .crowded .wanted { display: none }
}

/* Beside the plan's form the rack can be as narrow as on a phone, so these go by its own width. */
@container rack (width < 658px) {
  .wanted { padding-inline: 2px }
  .wanted .place { width: 72px }
  .place { font-size: 0.72rem }
  .transfer span { --padding: 2px; --largest: 0.72rem }
}

@container place (width < 6.4em) {
  .place b { padding-inline: 3px }
}

@container place (width < 5.4em) {
  .place b :global(svg) { display: none }
}
