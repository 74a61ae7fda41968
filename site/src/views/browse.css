.lede { margin-bottom: 1rem; font-size: 1.02rem }
.workbench { display: grid; grid-template-columns: 16rem minmax(0, 1fr); gap: 1.25rem; margin-top: 1.5rem }
aside { position: sticky; top: 4.5rem; align-self: start; max-height: calc(100dvh - 5rem); overflow-y: auto; scrollbar-width: thin }
section { display: grid; grid-template-columns: minmax(0, 1fr); gap: 1rem; align-content: start }

.toolbar h2 { flex: 1 1 auto; font-size: 1.6rem; outline: none }
.toolbar input { width: 15rem }
.drawer-button, .kit-summary { display: none }
.done { position: sticky; bottom: 0; width: 100%; margin-top: 1rem; box-shadow: 0 1rem 0 1.5rem var(--popover) }

/* This keeps the keyboard's focus clear of that button. */
.filter-drawer { scroll-padding-bottom: 6rem }

ul {
  display: grid;
  grid-template-columns: repeat(auto-fill, minmax(min(16rem, 100%), 1fr));
  gap: 1rem;
  margin: 0;
  padding: 0;
  list-style: none;
}

.nothing { padding: 3rem 1rem; text-align: center; border: 1px dashed var(--muted-foreground); border-radius: var(--radius) }
.ruled-out summary { font: 700 1.25rem var(--font-heading) }
.ruled-out ul { margin-top: 1rem }
.ruled-out li { margin: 0; padding-left: 0.75rem; border-left: 3px solid var(--stuck) }

@media (max-width: 52rem) {
  .lede { font-size: 0.92rem }
  .workbench { grid-template-columns: minmax(0, 1fr); margin-top: 1rem }
  aside { display: none }
  .toolbar h2 { flex-basis: 60%; font-size: 1.4rem }
  .toolbar input { flex: 1 1 45%; width: 0 }
  .drawer-button { display: inline-flex }
  .kit-summary { display: grid; justify-items: end; font-size: 0.82rem; line-height: 1.3 }

  /* This appears as she types, so it mustn't push the search aside. */
  .clear-filters { order: 1 }
}

@media screen and (max-width: 35rem) {
  .cards { grid-template-columns: minmax(0, 1fr); gap: 0.5rem }
}
