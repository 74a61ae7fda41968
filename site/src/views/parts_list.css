.parts-list { --row-background: var(--paper); font-size: 0.85rem }
.parts-list :global(:is(td, th)) { min-width: 0; height: auto; padding: 0.4rem 0.3rem; background: var(--paper) }
