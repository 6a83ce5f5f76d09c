.weeks { display: grid; grid-template-columns: repeat(7, minmax(0, 1fr)); gap: 2px }
.weekday { color: var(--muted-foreground); font-size: 0.7rem; text-align: center }

.square {
  position: relative;
  display: grid;
  height: 2.7rem;
  border: 1px solid var(--border);
  border-radius: 4px;
  background: var(--card);
}

.closed { background: var(--closed-day) }
.number { position: absolute; inset: 1px auto auto 4px; font-size: 0.68rem; white-space: pre; pointer-events: none }
.today .number { text-decoration: underline 2px var(--primary-text); text-underline-offset: 2px }
