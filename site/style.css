@import "stet/look";

/* The dyes bring the color, so the page around them is kept to ink and paper. */
@palette { color: #24557f; gray: cool; buttons: ink }

:root {
  --radius: 10px;
  --font-size: 15px;
  --font-heading: "Iowan Old Style", "Palatino Linotype", Charter, Georgia, "Liberation Serif", serif;
}

html, body { background: light-dark(#f2f0ea, #0d1014) }
body { font-variant-numeric: tabular-nums }
h1, h2, h3, p, ul, ol, dl, dd, figure { margin: 0 }
[tabindex="-1"]:focus { outline: none }

.page { max-width: 1240px; margin-inline: auto; padding: 0 20px 40px }

.masthead { display: flex; flex-wrap: wrap; align-items: center; gap: 2px 20px; padding-block: 14px }
.masthead h1 { display: flex; align-items: center; gap: 10px; margin-inline-end: auto; font-size: 1.6rem }
.masthead p { color: var(--muted-foreground) }
.masthead img { width: 30px; height: 30px }
.unreadable { max-width: none; margin-bottom: 16px }

main { display: grid; grid-template-columns: 450px minmax(0, 1fr); gap: 16px; align-items: start }
.column { display: grid; grid-template-columns: minmax(0, 1fr); gap: 16px }

.panel {
  display: grid;
  grid-template-columns: minmax(0, 1fr);
  gap: 14px;
  max-width: none;
  padding: 20px;
  border: 1px solid var(--border);
  border-radius: 14px;
  background: var(--card);
  box-shadow: 0 1px 2px rgb(0 0 0 / 5%);
}

.panel h2 { font-size: 1.3rem }

.eyebrow {
  color: var(--muted-foreground);
  font-size: 0.75rem;
  font-weight: 600;
  letter-spacing: 0.06em;
  text-transform: uppercase;
}

.swatch {
  display: inline-block;
  flex: none;
  width: 1em;
  height: 1em;
  border-radius: 0 50% 50% 50%;
  box-shadow: inset 0 0 0 1px rgb(0 0 0 / 18%);
  rotate: 45deg;
}

@media (width < 980px) {
  main { grid-template-columns: minmax(0, 1fr) }
  .column { display: contents }
  .progress { order: 1 }
}

@media (width < 560px) {
  .page { padding-inline: 10px }
  .panel { padding: 14px }
}
