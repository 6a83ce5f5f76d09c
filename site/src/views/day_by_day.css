.stack { --gap: 0.6rem }
p { margin: 0 }

.mark {
  display: grid;
  place-items: center;
  min-width: 1.4rem;
  height: 1.4rem;
  border-radius: 1rem;
  color: var(--muted-foreground);
  font-size: 0.72rem;
  font-weight: 600;
}

.mark > :global(svg) { width: 0.8rem; height: 0.8rem }
.start { background: var(--foreground); color: var(--background) }
.counted { background: var(--selected); color: var(--primary-text) }
.rolled { background: var(--warning-soft); color: var(--warning) }
.answer .mark { background: var(--primary); color: var(--primary-foreground) }

.visited { display: grid; place-items: end; padding: 2px; border-radius: 3px }
.visited.answer { background: var(--selected); outline: 2px solid var(--ring) }

.trail { margin: 0; padding: 0; font-size: 0.8rem; list-style: none }

.trail li {
  display: grid;
  grid-template-columns: 1.4rem minmax(5.2rem, max-content) minmax(0, 1fr);
  align-items: center;
  gap: 0.5rem;
  margin: 0;
  padding: 0.15rem 0.4rem;
  overflow-wrap: anywhere;
}

.trail .closed { background: var(--secondary); color: var(--muted-foreground) }
.trail .answer { border-radius: 4px; background: var(--selected); font-weight: 600 }
