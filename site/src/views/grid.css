.grid { display: flex; flex-direction: column; gap: 0.6rem; padding: 0.75rem 1rem }
.grid :global(td) { height: 1px; padding: 0; vertical-align: top }
.grid :global(th) { background: var(--secondary); vertical-align: top }
.grid :global(th:not(.step)) { padding: 0.5rem 0.65rem; color: var(--foreground); font-size: 0.9rem; font-weight: 600 }
.deadlines { margin: 0; padding: 0; border: 1px solid var(--border); border-radius: var(--radius); background: var(--card) }
.grid :global(tbody tr) { --row-background: var(--card) }
.grid :global(:is(td, th) + :is(td, th)) { border-inline-start: 1px solid var(--border) }
.slot { height: 100% }
.tools { flex-wrap: nowrap }
.hint { flex: 1 }

@media (width < 1100px) {
  .hint { display: none }
}

@media screen {
  .grid { height: 100% }
  .deadlines { flex: 0 1 auto; min-height: 0; max-height: 100% }
}
