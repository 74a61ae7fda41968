.parts-list { --row-background: var(--paper); font-size: 0.85rem }
.parts-list :global(:is(td, th)) { height: auto; padding: 0.4rem; background: var(--paper) }
