/* How the whole page prints. A view's own rules for paper are in its own style sheet. */
@media screen {
  .print-only { display: none !important }
}

@media print {
  .screen-only { display: none !important }

  /* However soon she prints, everything is where it will come to rest. */
  *, ::before, ::after, ::backdrop { transition: none !important; animation: none !important }

  /* The look prints an open dialog in place of the page, which suits an entry but not a question. */
  dialog[role="alertdialog"] { display: none !important }

  html:root { --background: white; --paper: white }
}

/* A printout's pages may be parted, so each has its own mark. */
@page {
  margin: 12mm;
  @bottom-center { content: "Illustrative. Every machine, drawing and spot is invented."; font: 8pt sans-serif }
}
