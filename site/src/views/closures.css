.stack { --gap: 0.6rem }
p { margin: 0 }
.closures { overflow-wrap: anywhere }
form { gap: 0.6rem; padding: 0.75rem; border-radius: var(--radius); background: var(--muted) }
.span { display: grid; grid-template-columns: repeat(auto-fit, minmax(8.6rem, 1fr)); gap: 0.5rem }
.span input { min-width: 0 }
