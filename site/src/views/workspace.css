.sidebar { height: 100%; overflow-y: auto; background: var(--card) }
.padded { padding: 0.75rem 1rem 1.5rem }
.sections { display: flex; flex-direction: column; height: 100% }
.section-tabs { flex: none; margin: 0; padding: 0.4rem 1rem 0 }
.section { flex: 1; min-height: 0; margin: 0; padding: 0; overflow-y: auto }
