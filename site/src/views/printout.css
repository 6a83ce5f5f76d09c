/* Every rule that's only for paper is here, so most of them reach into other files' views. */
@page { size: landscape }

.printout { display: contents }

@media screen {
  .left-out, .printed-rules, .printout :global(.printed) { display: none }
}

@media print {
  /* A printout is the grid alone, with none of the controls. */
  :global(.app :is(.commands, .unreadable)),
  :global(main :is(aside, [role="separator"], [role="tablist"])),
  :global(#grid :is(.tools, .notice button, form, svg, .move, .actions)) { display: none }

  /* It's freed from the panes, which would cut it off after one sheet. */
  :global(:is(.app, main, main :has(.grid))) {
    display: block !important;
    width: auto !important;
    height: auto !important;
    overflow: visible !important;
  }

  :global(#grid) { display: block; padding: 0 }

  /* The columns share the paper's width, so that none is cut off. */
  .printout :global(table) {
    width: 100% !important;
    min-width: 0 !important;
    table-layout: fixed;
    zoom: var(--print-scale);
  }

  .printout :global(col:not(:first-child)) { width: auto !important }
  .printout :global(tr) { break-inside: avoid }

  /* Chromium leaves a button blank in the headings that it repeats on later sheets. */
  .printout :global(th.step) { padding: 0.5rem 0.15rem 0.5rem 0.6rem }
  .printout :global(.step-heading) { display: contents }
  .printout :global(.step-heading strong) { display: block; padding: 0; line-height: 1.2 }
  .printout :global(.rule) { display: block; margin-top: 0.15rem }
  .rules-apart :global(th .rule) { display: none }

  /* A field cuts off what doesn't fit on its one line, so paper gets plain text in its place. */
  .printout :global(.hearing-cell input) { display: none }

  .printout :global(.printed) {
    padding: 0.3rem 0.4rem 0.2rem;
    font-weight: 600;
    line-height: 1.25;
    overflow-wrap: anywhere;
  }

  .printed-rules { display: block; columns: 3; margin: 0.75rem 0 0; overflow-wrap: anywhere }
  .printed-rules div { padding-bottom: 0.5rem; break-inside: avoid }
  dt { color: var(--foreground); font-size: 0.8rem; font-weight: 600 }
  dd { margin: 0 }
}
