.pick { color: var(--ink); background: var(--paper); border: 1px solid var(--ink) }
.pick:hover { background: var(--lit) }
.pick[aria-pressed="true"] { color: var(--paper); background: var(--ink) }
