figure { display: grid; grid-template-columns: minmax(0, 1fr); gap: 0.6rem; align-content: start; margin: 0 }
figure :global(.zoomable-frame) { background: var(--paper); border: 1px solid var(--rule) }
figure :global(.figure) { aspect-ratio: 5 / 4; max-height: 62vh; stroke-width: 1 }
.controls, .slider { display: flex; align-items: center; gap: 0.6rem; white-space: nowrap }
.controls { flex-wrap: wrap; column-gap: 1.25rem }
.slider, .slider input { flex: 1; min-width: 0 }
.slider { flex-basis: 7rem }
figcaption { color: var(--muted-foreground); font-size: 0.8rem }

/* Zoomable's buttons would lie over a corner of the picture, where a part may be, so they get a row. */
figure :global(.zoomable) { display: grid; grid-template-columns: minmax(0, 1fr); gap: 0.4rem }
figure :global(.zoomable-buttons) { position: static; justify-self: end }

@media print {
  figure :global(.zoomable-buttons) { display: none }
}
