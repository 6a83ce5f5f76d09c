form { display: flex; flex-direction: row; gap: 0.5rem; margin: 0 }
form button { align-self: end }
label { flex: 1; min-width: 0 }
input { min-width: 0 }
.order { display: flex; justify-content: space-between; gap: 0.5rem }
.order p { margin: 0 }
.order button { flex: none; color: var(--muted-foreground) }
