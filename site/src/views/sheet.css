.teardown { padding: clamp(1rem, 3vw, 2rem); font-size: 0.92rem; background: var(--paper); border: 1px solid var(--rule) }

header {
  display: flex;
  flex-wrap: wrap;
  align-items: end;
  gap: 0.75rem 2rem;
  padding-bottom: 0.6rem;
  border-bottom: 2px solid var(--ink);
}

h3 { font-size: 2.2em; line-height: 1.1 }
h4 { margin: 0 0 0.5rem; font: 700 1.3em var(--font-heading); break-after: avoid }
.blanks { display: none }

.procedure {
  display: grid;
  grid-template: "briefing briefing" "strip-down drawing" "strip-down build-up" 1fr / minmax(0, 1fr) minmax(0, 1fr);
  gap: 1rem 2.2em;
  margin-top: 1rem;
}

.briefing { display: grid; grid-area: briefing; gap: 0.5rem }
.briefing .tags { font-weight: 700 }
.procedure > :global(.figure) { grid-area: drawing; max-height: 27em }
.strip-down { grid-area: strip-down }
.build-up { grid-area: build-up }
.missed { margin-top: 1rem; break-inside: avoid }

.inspection { margin-left: 2.2em; padding: 0.45em 0.6em; border: 1px solid var(--soil); border-radius: var(--radius) }
.letter { color: var(--paper); background: var(--soil); border: 0 }
.spot-heading { display: flex; flex-wrap: wrap; align-items: center; gap: 0.4em }
.spot-heading strong { flex: 1 }
.spot-heading button { margin-block: -0.25rem }
.quiet { color: inherit; text-decoration: none }
.quiet:hover { text-decoration: underline }

@media screen and (max-width: 44rem) {
  .procedure { grid-template: "briefing" "drawing" "strip-down" "build-up" / minmax(0, 1fr) }
  .inspection { margin-left: 0 }
}

@media screen and (width < 20rem) {
  .teardown { padding-inline: 0.5rem }
  .spot-heading { justify-content: space-between }
  .spot-heading strong { flex-basis: 100% }
  .spot-heading :global(.risk) { margin-left: 0 }
}

@media print {
  .teardown { padding: 0; font-size: 8.5pt; line-height: 1.3; background: none; border: 0 }
  .teardown:not(:first-of-type) { break-before: page }
  .procedure { row-gap: 0.6em; margin-top: 0.7em }
  .steps { gap: 0.35em }
  .inspection { margin-left: 0; padding-block: 0.25em }

  /* These are lines to write on. */
  .blanks { display: flex; flex: 1 1 100%; gap: 1em }
  .blanks span { flex: 1; border-bottom: 1px dotted }
}
