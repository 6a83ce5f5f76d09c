header { display: flex; justify-content: space-between; gap: 0.5rem; margin-bottom: 0.75rem }
hgroup { min-width: 0; overflow-wrap: anywhere }
h2 { font-family: var(--font-heading); font-size: 1.5rem }
.move-card { margin-bottom: 0.75rem; padding: 0.75rem }
.move-card hgroup { margin-bottom: 0.5rem }
