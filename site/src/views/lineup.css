.lineup {
  display: grid;
  grid-template-columns: 6rem repeat(8, minmax(6.5rem, 1fr));
  gap: 0.5rem;
  margin: -4px;
  padding: 4px;
  overflow-x: auto;
}

.facet {
  position: relative;
  display: flex;
  flex-direction: column;
  align-items: stretch;
  gap: 0;
  width: auto;
  padding: 0.3rem 0.3rem 0.5rem;
  font: 700 1rem / 1.1 var(--font-heading);
  text-align: center;
  background: var(--paper);
  border: 1px solid var(--rule);
  border-radius: var(--radius);
}

/* A press on the count or the picture has to reach the radio button too. */
.unseen-radio { z-index: 1 }

.facet:hover { border-color: var(--ink) }
.facet:has(:checked) { background: var(--lit); border-color: var(--ink); box-shadow: 0 0 0 1px var(--ink) }
.facet:has(:focus-visible) { outline: 2px solid var(--ring); outline-offset: 2px }
.picture :global(.figure) { height: clamp(4.5rem, 9vw, 7.5rem); stroke-width: 2.2 }
.barren .picture { opacity: 0.35 }
.count { position: absolute; top: 0.4rem; right: 0.5rem }
.facet:first-child { flex-direction: column-reverse; justify-content: center }
.facet:first-child .count { position: static; font-size: 2.75rem }

@media (forced-colors: active) {
  .facet:has(:checked) { color: HighlightText; background: Highlight; outline-color: CanvasText; forced-color-adjust: none }
}
