.stack { --gap: 0.6rem }
.alert { margin: 0 }
.need { display: flex }
.need button { flex: 1 }
.mark-done { display: flex; flex-direction: row; gap: 0.5rem }
.mark-done input { flex: 1; min-width: 0 }
.completions { margin: 0; padding: 0; list-style: none }
.completions li { display: flex; align-items: center; gap: 0.5rem; margin: 0 }
.completions button { margin-inline-start: auto; color: var(--muted-foreground) }
.edges > :global([role="tab"]) { height: auto; padding-block: 0.35rem }
.edge { display: grid; min-width: 7rem; text-align: start }
.edge b { font-size: 1.05rem }
.count { margin: 0; padding: 0 }
.overruled { margin: 0 0 0.3rem }
