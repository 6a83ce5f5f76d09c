.step-dialog { width: min(41rem, 100vw - 1.5rem); max-width: none }
form { max-width: none }
.rule-box { display: grid; gap: 0.5rem; padding: 0.75rem; border-radius: var(--radius); background: var(--muted) }
.trial { margin: 0 }
.remove { margin-inline-end: auto }
.rule-box label { display: flex; align-items: center; gap: 0.5rem }
