/* What an entry and a sheet have in common. */
.steps { display: grid; gap: 0.45rem; margin: 0; padding: 0; list-style: none }
.step { display: flex; gap: 0.6rem; margin: 0; break-inside: avoid }
.step > div { flex: 1; min-width: 0 }
.step .tag { display: inline-flex; margin-left: 0.7em; font-size: 0.85em; vertical-align: -0.15em }

.part-number {
  display: grid;
  flex: none;
  place-content: center;
  width: 1.6em;
  height: 1.6em;
  font-weight: 700;
  border: 1px solid var(--ink);
  border-radius: 50%;
}

.caution { display: flex; gap: 0.5em; color: var(--alarm); font-size: 0.92em }
.caution svg { flex: none; margin-top: 0.2em }

.wording {
  padding-left: 0.8rem;
  font-family: Georgia, "Liberation Serif", serif;
  font-size: 1.08em;
  line-height: 1.35;
  border-left: 3px solid var(--yellow);
}
