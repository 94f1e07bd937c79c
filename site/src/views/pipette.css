/* It rises before it travels, so that it clears the glass. */
.pipette {
  position: absolute;
  top: calc(var(--headroom) - 258px);
  z-index: 2;
  width: 30px;
  max-width: none;
  height: 260px;
  translate: -50% 0;
  transition: translate 0.2s ease-in-out, left 0.28s 0.18s ease-in-out;

  @starting-style { translate: -50% -100px }
}

.lowered { translate: -50% 156px }

.grip { fill: #31465c }
.display { fill: #dfe8ef }
.shaft { fill: #c9d2da; stroke: #74828f }
.tip { fill: rgb(255 255 255 / 80%); stroke: #74828f; stroke-linejoin: round }

.load { clip-path: inset(100% 0 0); transition: clip-path 0.3s 0.18s }
.full .load { clip-path: inset(0) }
