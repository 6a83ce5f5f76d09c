.sidebar { height: 100%; padding: 0.75rem 1rem 1.5rem; overflow-y: auto; background: var(--card) }
