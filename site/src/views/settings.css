.machine-row { display: grid; grid-template-columns: minmax(0, 1.45fr) repeat(4, minmax(0, 1fr)); gap: 2px; align-items: center; margin-bottom: 2px }
.headings { align-items: end; color: var(--muted-foreground); font-size: 0.68rem; line-height: 1.15; text-align: center }
.headings span { justify-self: center; width: min-content }
.machine-name { font: 700 0.85rem / 1 var(--font-heading) }

.setting {
  position: relative;
  display: flex;
  align-items: center;
  justify-content: center;
  width: auto;
  min-height: 1.8rem;
  font-size: 0.92rem;
  font-weight: 400;
  font-variant-numeric: tabular-nums;
  border: 1px solid var(--rule);
  border-radius: var(--radius);
}

.setting:hover { border-color: var(--ink) }
.setting:has(:checked) { font-weight: 700; background: var(--lit); border: 2px solid var(--ink) }
.setting:has(:focus-visible) { z-index: 1; outline: 2px solid var(--ring); outline-offset: 1px }

@media screen and (width < 18rem) {
  .machine-row { grid-template-columns: repeat(4, minmax(0, 1fr)) }
  .machine-row > :first-child { grid-column: 1 / -1; padding-top: 0.4rem }
}

@media (pointer: coarse) {
  .setting { min-height: 2.6rem }
}
