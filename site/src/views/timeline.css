.timeline {
  display: flex;
  min-width: 0;
  padding: 3px;
  overflow-x: auto;
  border: 1px solid var(--border);
  border-radius: 12px;
  background: var(--card);
}

button {
  flex: 1 0 auto;
  width: auto;
  padding: 0.25rem 0.875rem;
  border-radius: 9px;
  font-size: 0.875rem;
  line-height: 1.25;
  text-align: center;
  white-space: nowrap;

  &:hover:not([aria-disabled=true]) { background: var(--muted) }
}

.stop {
  display: grid;
  justify-items: center;
  gap: 0;

  strong { display: flex; align-items: center; gap: 0.2rem; font-weight: 600 }
  small { color: var(--muted-foreground); font-size: 0.75rem }
  &[aria-disabled=true] { color: var(--muted-foreground); opacity: 1 }

  &[aria-current=true] {
    background: var(--primary);
    color: var(--primary-foreground);

    small { color: inherit }
  }
}

.next { display: flex; align-items: center; justify-content: center; gap: 0.375rem }

.closing {
  display: flex;
  align-items: center;
  gap: 0.5rem;
  max-width: none;
  margin: 0;
  padding: 0.375rem 0.75rem;
  border-radius: 10px;
  background: color-mix(in srgb, var(--primary) 9%, transparent);
  font-size: 0.875rem;

  strong { font-weight: 600 }

  &.is-closed {
    background: color-mix(in srgb, var(--bad) 9%, transparent);

    strong { color: var(--bad) }
  }
}

@media (max-width: 680px) {
  .timeline { display: grid; grid-template-columns: repeat(3, 1fr) }
  button { padding-inline: 0.25rem }
}
