section:focus-visible { outline: 2px solid var(--ring); outline-offset: 0.35rem; border-radius: var(--radius) }
.upcoming { margin-top: 1.25rem }
h2 { margin: 0.25rem 0; font-family: var(--font-heading); font-size: 1.2rem }
h2 .badge { font-family: var(--font-sans); vertical-align: middle }
ul { margin: 0; padding: 0; list-style: none }
li { margin: 0 }

.item {
  display: grid;
  grid-template-columns: minmax(0, 1fr) fit-content(55%);
  gap: 0.1rem 0.5rem;
  width: 100%;
  padding: 0.4rem 0.25rem;
  border-bottom: 1px solid var(--border);
  border-radius: 0;
  text-align: start;
  white-space: normal;
  overflow-wrap: anywhere;
}

.item:hover { background: var(--muted) }
.due, .item > :global(.flags) { justify-self: end; justify-content: end }
