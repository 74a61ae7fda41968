form { display: grid; gap: 0.9rem }
fieldset { display: grid; gap: 0; margin: 0; padding: 0; border: 0 }
legend { width: 100%; margin-bottom: 0.25rem; padding: 0 0 0.2rem; border-bottom: 1px solid var(--rule) }

.facet {
  display: flex;
  align-items: center;
  gap: 0.5rem;
  width: 100%;
  padding: 0.22rem 0.5rem;
  font-size: 0.92rem;
  font-weight: 400;
  border-radius: var(--radius);
  cursor: pointer;
}

.facet input { margin: 0 }
.facet:hover, .chosen { background: var(--paper) }
.chosen { font-weight: 700 }
.name { flex: 1 }
.count { min-width: 2ch; font-variant-numeric: tabular-nums; text-align: right }
.barren, .left-behind, .hint { color: var(--muted-foreground) }
.left-behind .name { text-decoration: line-through }
.hint { font-size: 0.78rem }
fieldset > .hint { padding: 0.15rem 0.5rem 0 }

@media screen and (width < 18rem) {
  .facet { gap: 0.3rem; padding-inline: 0 }
}

@media (pointer: coarse) {
  .facet { padding-block: 0.6rem }
}
