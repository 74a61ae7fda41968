.overview {
  display: grid;
  grid-template-columns: repeat(auto-fit, minmax(min(27rem, 100%), 1fr));
  gap: 1rem;
  padding: 1rem;
  background: var(--paper);
  border: 1px solid var(--ink);
  border-radius: var(--radius);
}

figure { display: grid; grid-template-rows: 1fr auto; gap: 0.5rem; align-items: center; margin: 0 }
figure > :global(.figure) { max-height: 27rem }
.pin-link { cursor: pointer }
.key { flex: none; width: 0.9em; height: 0.9em; border: 1px solid var(--ink) }
.key.off { background: var(--lit) }
.key.stuck { background: var(--stuck) }
.details { display: grid; grid-template-columns: minmax(0, 1fr); gap: 0.6rem; align-content: start }
h3 { font-size: 1.6rem }
.tag, button { white-space: normal }
