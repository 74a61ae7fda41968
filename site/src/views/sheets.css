.sheets { display: grid; grid-template-columns: minmax(0, 1fr); gap: 1.25rem; max-width: 66rem; margin-inline: auto; outline: none }
h2 { flex: 1 1 18rem; font-size: 1.6rem }
.nothing { display: grid; gap: 0.9rem; justify-items: center; padding: 6rem 1rem; text-align: center }

@media print {
  .sheets { display: block }
}
