.entry { width: min(76rem, 100vw - 2rem); max-width: none; max-height: calc(100dvh - 2rem); padding: 0 1.5rem 1.5rem; background: var(--paper) }

/* This keeps the keyboard's focus clear of the header. */
.entry { scroll-padding-top: 7rem }

header {
  position: sticky;
  top: 0;
  z-index: 5;
  display: flex;
  flex-wrap: wrap;
  align-items: center;
  gap: 0.5rem;
  margin-bottom: 1rem;
  padding-block: 1rem 0.6rem;
  background: var(--paper);
  border-bottom: 2px solid var(--ink);
}

header div { flex: 1 }
h2 { font-size: clamp(1.35rem, 4vw, 2.1rem); line-height: 1.1 }
h3 { font-size: 1.15rem }
.spread { display: grid; grid-template-columns: minmax(0, 7fr) minmax(0, 5fr); gap: 1.25rem 2rem }
.prose { display: grid; gap: 1rem; align-content: start; font-size: 0.93rem }
section { display: grid; gap: 0.35rem }
.verdict { padding: 0.6rem 0.8rem; background: var(--background); border-radius: var(--radius) }
.blocked strong { color: var(--alarm) }

@media screen and (max-width: 52rem) {
  .entry { width: 100vw; height: 100dvh; max-height: none; margin: 0; padding-inline: 0.9rem; border: 0; border-radius: 0 }
  .spread { grid-template-columns: minmax(0, 1fr) }
}

/* On a phone the header's words take more lines, and on a narrow one the buttons go under them. */
@media screen and (max-width: 35rem) {
  .entry { scroll-padding-top: 11rem }
}

@media screen and (width < 22rem) {
  header { justify-content: space-between }
  header div { flex-basis: 100% }
}
