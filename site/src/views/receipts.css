.sources {
  display: grid;
  grid-template-columns: repeat(auto-fit, minmax(14.5rem, 1fr));
  gap: 0.75rem;
}

.source {
  padding: 0.75rem;
  border: 1px solid var(--border);
  border-radius: 10px;
  font-size: 0.875rem;

  &.is-off {
    border-color: var(--bad);
    background: color-mix(in srgb, var(--bad) 5%, transparent);
  }
}

.top {
  display: flex;
  align-items: center;
  justify-content: space-between;
  gap: 0.5rem;
}

.sum { margin: 0.5rem 0 0.125rem; color: var(--muted-foreground) }
