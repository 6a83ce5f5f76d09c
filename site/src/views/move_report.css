.findings { display: grid; gap: 0.4rem }
.alert { margin: 0 }
.shifts { margin: 0.4rem 0 0; padding: 0; list-style: none }
.shifts li { margin: 0; padding: 0.45rem 0 }
.shifts li + li { border-top: 1px solid var(--border) }
.title { display: flex; flex-wrap: wrap; justify-content: space-between; gap: 0 0.5rem }
del { color: var(--muted-foreground) }
