.unreadable { display: flex; flex-wrap: wrap; align-items: center; gap: 0.4rem; margin: 0.75rem 1rem 0 }
p { flex: 1 1 18rem; margin: 0 }
