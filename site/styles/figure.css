/* The inks of a drawing. A piece is tinted by setting its --metal. */
.stencils { position: absolute; width: 0; height: 0 }

.figure {
  --metal: var(--paper);
  display: block;
  width: 100%;
  stroke-width: 1.25;
  stroke-linecap: round;
  stroke-linejoin: round;
}

.ink-face { fill: var(--metal); fill-rule: evenodd; stroke: var(--ink) }
.ink-wall { fill: color-mix(in srgb, var(--metal) 95%, black) }
.ink-shade { fill: color-mix(in srgb, var(--metal) 84%, #001) }
.ink-cavity { fill: color-mix(in srgb, var(--metal) 76%, #001); stroke: var(--ink); stroke-width: 0.8 }
.ink-dark { fill: var(--ink) }
.ink-edge { fill: none; stroke: var(--ink) }
.ink-fine { fill: none; stroke: var(--ink); stroke-width: 0.6 }
.ink-pipe { fill: none; stroke: var(--ink); stroke-width: 5.6 }
.ink-pipe_core { fill: none; stroke: var(--metal); stroke-width: 3.2 }
.ink-grime { fill: var(--soil) }

.piece, .pin { transition: translate 0.6s cubic-bezier(0.3, 0, 0.2, 1) }
.piece.lit { --metal: var(--lit) }
.piece.stuck { --metal: var(--stuck) }

.guide { fill: none; stroke: var(--ink); stroke-width: 0.7; stroke-dasharray: 8 3 1 3; opacity: 0.6 }

.balloon, .guide { animation: appear 0.4s 0.25s backwards }
@keyframes appear { from { opacity: 0 } }

.balloon { fill: var(--paper); stroke: var(--ink); stroke-width: 1 }
.balloon text { fill: var(--ink) }
.pin path { fill: var(--soil); stroke: var(--paper); stroke-width: 1.5 }
.pin text { fill: var(--paper) }
.figure text { stroke: none; font: 700 13px var(--font-sans); text-anchor: middle; dominant-baseline: central }

@media (prefers-reduced-motion: reduce) {
  .piece, .pin { transition: none }
  .balloon, .guide { animation: none }
}

/* A drawing keeps its tints in high-contrast mode and on paper, so whatever stands for one has to. */
.key, .swatch, .letter { forced-color-adjust: none; print-color-adjust: exact }
