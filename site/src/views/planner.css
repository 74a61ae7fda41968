.plan-button[aria-expanded="true"] { background: var(--lit); border-color: var(--ink) }

.planner {
  display: grid;
  grid-template-columns: minmax(0, 1fr);
  gap: 0.75rem;
  padding: 1rem;
  background: var(--paper);
  border: 1px solid var(--ink);
  border-radius: var(--radius);
  outline: none;
}

label { display: flex; flex-direction: row; align-items: center; gap: 0.75rem }
input { width: 6rem }
[role="status"] { font: 700 1.25rem / 1.2 var(--font-heading) }
.primary { justify-self: start }

.additions { columns: 20rem; column-gap: 2rem }
.addition { padding-bottom: 0.75rem; break-inside: avoid }
h3 { margin-bottom: 0.2rem; font-size: 1.05rem; border-bottom: 1px solid var(--rule) }
ul { margin: 0; padding: 0; list-style: none }
li { display: flex; align-items: center; justify-content: space-between; gap: 0.75rem; margin: 0; padding-block: 0.15rem; font-size: 0.9rem }

@media (pointer: coarse) {
  li { padding-block: 0.4rem }
}
