.grid { display: flex; flex-direction: column; gap: 0.6rem; padding: 0.75rem 1rem }
.grid:focus-visible { outline: 2px solid var(--ring); outline-offset: -0.35rem }
.slot { height: 100% }
.tools { flex-wrap: nowrap }
.hint { flex: 1 }
.finished { flex-wrap: wrap }
.finished button { color: var(--primary-text) }
.finished label { display: flex; align-items: center; gap: 0.5rem; margin: 0; white-space: nowrap }

@media (width < 1100px) {
  .hint { display: none }
}

/* On a screen up to 48rem wide, data_table makes each row a card. The rules for a table and those
   for a card, here and in the cells' sheets, have to change over just where it does. Paper always
   gets the table, and printout.css has what else is different there. */
@media print, (width > 48rem) {
  .deadlines { margin: 0; padding: 0; border: 1px solid var(--border); border-radius: var(--radius) }
  .grid :global(tbody tr) { --row-background: var(--card) }
  .grid :global(:is(td, th) + :is(td, th)) { border-inline-start: 1px solid var(--border) }
  .grid :global(th) { background: var(--secondary); vertical-align: top }

  .grid :global(th:not(.step)) {
    padding: 0.3rem 0.65rem;
    color: var(--foreground);
    font-size: 0.9rem;
    font-weight: 600;
  }

  /* A cell needs some height of its own before its contents can fill the row's. */
  .grid :global(td:has(.slot)) { height: 1px; padding: 0; vertical-align: top }
}

/* A window that's too short for the rules to stay in view scrolls as a whole. */
@media screen and (width > 48rem) and (height > 34rem) {
  .grid { height: 100% }
  .deadlines { flex: 0 1 auto; min-height: 0; max-height: 100% }
}
