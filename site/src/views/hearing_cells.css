.hearing-cell { display: grid; gap: 0.1rem; justify-items: start; padding: 0.2rem 0.25rem }

input {
  width: 100%;
  min-width: 0;
  height: 1.8rem;
  min-height: 0;
  padding: 0 0.35rem;
  font-weight: 600;
  text-overflow: ellipsis;
}

input:not(:hover, :focus) { border-color: transparent; background: none; box-shadow: none }

.under {
  display: flex;
  flex-wrap: wrap;
  align-items: center;
  justify-content: space-between;
  width: 100%;
  padding-inline-start: 0.4rem;
}

.under small { color: var(--muted-foreground); font-size: 0.75rem }
.actions { display: flex; align-items: center; justify-content: space-between; width: 100% }
.finish { margin-inline-start: auto }
.move, .finish { padding-inline: 0.4rem; color: var(--primary-text) }
.remove { color: var(--muted-foreground) }

@media (hover: hover) {
  .hearing-cell:not(:hover, :focus-within) .remove { opacity: 0.35 }
}

/* In a narrow window, the case is the title of its hearing's card. */
@media screen and (width <= 48rem) {
  .hearing-cell { margin-top: -0.3rem; padding: 0 }
  .case { grid-template-columns: 1fr auto; margin-inline-start: -0.4rem }
  .case input { font-family: var(--font-heading); font-size: 1.25rem }
}
