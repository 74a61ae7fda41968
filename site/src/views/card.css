.spot-card {
  position: relative;
  margin: 0;
  overflow: hidden;
  background: var(--paper);
  border: 1px solid var(--rule);
  border-radius: var(--radius);
}

.spot-card > :global(.figure) { aspect-ratio: 3 / 2 }
.words { display: grid; gap: 0.3rem; padding: 0.7rem 0.85rem 0.85rem; border-top: 1px solid var(--rule) }
h3 { font-size: 1.25rem; line-height: 1.15 }

/* The title's link covers the whole card. */
.cover { color: inherit; text-decoration: none }
.cover::after { position: absolute; inset: 0; content: "" }
.spot-card:hover { border-color: var(--ink) }
.spot-card > :global(.pick) { position: absolute; top: 0.5rem; right: 0.5rem }

/* On a phone the drawing and the button are beside the words, so that four cards fit a screen.
   The largest text leaves no room for that. */
@media screen and (18rem <= width <= 35rem) {
  .spot-card { display: grid; grid-template: "figure words" 1fr "pick words" / 8.25rem minmax(0, 1fr) }
  .spot-card > :global(.figure) { grid-area: figure; min-height: 100% }
  .spot-card > :global(.pick) { position: relative; inset: auto; grid-area: pick; margin: 0.3rem }
  .words { grid-area: words; align-content: center; padding: 0.5rem 0.7rem; border-top: 0; border-left: 1px solid var(--rule) }
  h3 { font-size: 1.15rem }
}

/* The list has thousands of lines, so a phone is spared those that are off the screen. */
@media (pointer: coarse) {
  .spot-card > :global(.figure) { content-visibility: auto }
}
