th.step { height: 1px; padding: 0 }

.step-heading, .step-cell {
  display: flex;
  flex-direction: column;
  align-items: start;
  justify-content: start;
  gap: 0.15rem;
  width: 100%;
  height: 100%;
  padding: 0.5rem 0.6rem;
  border-radius: 0;
  text-align: start;
  white-space: normal;
  overflow-wrap: anywhere;
}

.step-heading strong { padding-inline-end: 0.5rem; color: var(--foreground); font-size: 0.9rem }
.step-heading { position: relative }
.step-heading :global(svg) { position: absolute; inset: 0.7rem 0.35rem auto auto; width: 0.7rem; height: 0.7rem }
.rule { color: var(--muted-foreground); font-size: 0.73rem; font-weight: 400; line-height: 1.3 }
.setting { font-weight: 600 }
.rule b { color: var(--primary-text) }

.step-cell { min-height: 4.6rem; line-height: 1.25 }
.deadline { font-weight: 600 }
.settled .deadline { color: var(--muted-foreground); font-weight: 400 }
.unneeded :is(.deadline, small) { font-style: italic; opacity: 0.85 }
.step-cell small { color: var(--muted-foreground); font-size: 0.75rem }
.step-cell .by-order { color: var(--primary-text); font-weight: 600 }
.step-cell.stale { background: var(--warning-soft) }
.step-cell.conflict { background: var(--destructive-soft) }

.flags { display: flex; flex-wrap: wrap; gap: 0.2rem; max-width: 100% }
.flags:empty { display: none }
.step-cell .flags { margin-top: auto }
.badge { flex: 0 1 auto; min-width: 0; height: auto; font-size: 0.72rem; white-space: normal }
.badge.warning, .badge.danger { box-shadow: inset 0 0 0 1px currentColor }

/* It's red, but hollow and dashed, since unlike an overdue step it leaves nothing to do. */
.badge.done-late { outline: 1px dashed; outline-offset: -1px; background: none; box-shadow: none }

button:hover { box-shadow: inset 0 0 0 1px var(--ring) }
button[aria-current="true"] { box-shadow: inset 0 0 0 2px var(--ring) }
.record:focus-visible { outline: 2px solid var(--ring) }
button:focus-visible, .record:focus-visible { outline-offset: -3px }

/* In a narrow window, each cell is one line of its hearing's card. */
@media screen and (width <= 48rem) {
  .step-cell {
    flex-flow: row wrap;
    align-items: baseline;
    gap: 0.1rem 0.4rem;
    min-height: 0;
    padding: 0.15rem 0.35rem 0.3rem;
    border-radius: 4px;
  }
}
