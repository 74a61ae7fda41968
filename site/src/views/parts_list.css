.parts-list { --row-background: var(--paper); font-size: 0.85rem }
.parts-list :global(:is(td, th)) { min-width: 0; height: auto; padding: 0.4rem 0.3rem; background: var(--paper) }

/* Five columns don't fit a narrow phone, so what a part takes goes under its name. */
@media screen and (width < 23rem) {
  .parts-list :global(tr) { display: grid; grid-template-columns: 2.6em minmax(0, 1fr) 4em 2.6em; border-bottom: 1px solid var(--rule) }
  .parts-list :global(:is(td, th)) { width: auto; white-space: normal; border: 0; box-shadow: none }
  .parts-list :global(tr > :nth-child(4)) { grid-area: 2 / 2 / auto / -1; padding-top: 0 }
}
