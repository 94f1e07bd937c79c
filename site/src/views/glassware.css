.glassware { display: block; width: 100%; max-width: 64px; height: 170px; overflow: visible }

.glass { fill: rgb(255 255 255 / 92%) }
.outline { fill: none; stroke: #74828f; stroke-width: 1.5; stroke-linejoin: round }
.rim { fill: #f4f7f9; stroke: #74828f; stroke-width: 1.5 }
.skirt { fill: #d5dde4; stroke: #74828f; stroke-width: 1.5; stroke-linejoin: round }
.collar { fill: #31465c }
.graduation { stroke: rgb(40 55 70 / 38%) }
.shine { fill: none; stroke: rgb(255 255 255 / 55%); stroke-width: 3; stroke-linecap: round; stroke-linejoin: round }
.surface { fill: rgb(20 45 70 / 28%) }

.inside-tube, .inside-vial { clip-path: path("M13 16V116L29 161.5Q32 166.5 35 161.5L51 116V16Z") view-box }

.liquid { transition: translate 0.3s 0.18s ease-in-out }
.liquid rect { transition: fill 0.4s 0.18s ease-out }

@media (prefers-reduced-motion: reduce) {
  .liquid, .liquid rect { transition: none }
}
