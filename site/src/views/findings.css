.boxes { display: flex; flex-wrap: wrap; gap: 0.35em 1.5em; margin-top: 0.35em }
.boxes label { align-items: center; font-size: inherit }
.draft { display: grid; gap: 0.7rem; padding: clamp(1rem, 3vw, 2rem); background: var(--paper); border: 1px solid var(--rule) }
header { display: flex; flex-wrap: wrap; align-items: center; justify-content: space-between; gap: 0.5rem }
h3 { font-size: 1.6rem }

@media print {
  .boxes input { width: 1.1em; height: 1.1em; margin: 0 }
}
