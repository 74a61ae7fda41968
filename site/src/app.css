.masthead, main, footer { padding-inline: max(clamp(0.9rem, 2.5vw, 2rem), 50% - 45rem) }

.masthead {
  position: sticky;
  top: 0;
  z-index: 5;
  display: flex;
  flex-wrap: wrap;
  align-items: center;
  gap: 0.25rem 0.75rem;
  min-height: 3.5rem;
  padding-block: 0.2rem;
  color: var(--on-yellow);
  background: var(--yellow);
  border-bottom: 2px solid var(--on-yellow);
}

/* This keeps the keyboard's focus clear of the masthead, which may be taller on a phone. */
:global(:root) { scroll-padding-top: 4.5rem }

@media (max-width: 35rem) {
  :global(:root) { scroll-padding-top: 6.5rem }
}

h1 { flex: 1; font-size: clamp(1.05rem, 3.4vw, 1.75rem); line-height: 1; text-transform: uppercase }
main { padding-block: 1.25rem 2.5rem }
footer { padding-block: 1.25rem; color: var(--muted-foreground); font-size: 0.85rem; border-top: 1px solid var(--rule) }

nav { display: flex; gap: 0.25rem }
nav a { padding: 0.35rem min(0.7rem, 3vw); color: inherit; font-weight: 700; white-space: nowrap; text-decoration: none; border-radius: var(--radius) }
nav a:hover { background: #0002 }
nav a[aria-current] { color: #fff; background: var(--on-yellow) }
nav small { color: inherit; font-weight: 400 }

/* The links go under the title. Larger text gets here on a wider screen, since this is in rems. */
@media (width < 23rem) {
  .masthead { padding-block: 0.5rem 0.35rem }
  h1 { flex-basis: 100% }
}

@media print {
  main { padding: 0 }
}
