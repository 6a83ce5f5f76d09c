.grid { display: flex; flex-direction: column; gap: 0.6rem; padding: 0.75rem 1rem }
.grid :global(td) { height: 1px; padding: 0; vertical-align: top }
.grid :global(th) { vertical-align: top }
.grid :global(:is(td, th) + :is(td, th)) { border-inline-start: 1px solid var(--border) }

@media screen {
  .grid { height: 100% }
  .deadlines { flex: 0 1 auto; min-height: 0; max-height: 100% }
}
