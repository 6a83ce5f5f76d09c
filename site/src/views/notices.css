.notice {
  display: flex;
  flex-wrap: wrap;
  align-items: center;
  gap: 0.4rem;
  padding: 0.5rem 0.75rem;
  border-radius: var(--radius);
  background: var(--selected);
}

.notice p { flex: 1 1 18rem; margin: 0 }
