/* The dialog hangs from the top, so the calendar stays under the pointer as the report grows. */
.move-dialog { width: min(54rem, 100vw - 1.5rem); max-width: none; max-height: 90dvh; margin-top: 7dvh }
form { max-width: none }
p { margin: 0 }

.halves {
  display: grid;
  grid-template-columns: repeat(auto-fit, minmax(min(18rem, 100%), 1fr));
  align-items: start;
  gap: 1rem 1.75rem;
}

.outcome { --gap: 0.5rem }
.pager { display: flex; align-items: center; justify-content: space-between; margin-bottom: 0.25rem }

.choice, .present {
  display: flex;
  align-items: center;
  justify-content: end;
  gap: 2px;
  min-width: 0;
  min-height: 0;
  padding: 1.1rem 4px 0 0;
  border-radius: 3px;
  font-size: 0.75rem;
  font-weight: 600;
}

.present { background: var(--selected); color: var(--primary-text) }
.choice { background: var(--success-soft); color: var(--success) }
.choice.repeats { background: var(--warning-soft); color: var(--warning) }
.choice.missed { background: var(--destructive-soft); color: var(--destructive) }
.choice:hover { box-shadow: 0 0 0 1px var(--ring) }
.choice[aria-pressed="true"] { box-shadow: 0 0 0 2px var(--ring) }

.legend { display: flex; flex-wrap: wrap; gap: 0.2rem 1rem; margin-top: 0.6rem; font-size: 0.78rem }
.legend span { display: flex; align-items: center; gap: 0.25rem }
.choice > :global(svg), .legend :global(svg) { width: 0.8rem; height: 0.8rem; margin: 0 }
