section:focus { outline: none }
h2 small { font-weight: 400 }

.ledger {
  display: grid;
  gap: 0.25rem;
  margin: 0;

  div { display: flex; justify-content: space-between }
  dt, dd { margin: 0; color: inherit; font-size: inherit; font-weight: inherit }
}

.total {
  margin-top: 0.125rem;
  padding-top: 0.375rem;
  border-top: 1px solid var(--border);
  font-size: 1.15rem;
  font-weight: 650;
}

.welcome { margin: 0; color: var(--muted-foreground); font-size: 0.875rem }
.problems { --gap: 0.5rem }

.problem, .clear, .closed {
  margin: 0;
  padding: 0.625rem 0.75rem;
  border-radius: 10px;
}

.problem {
  background: color-mix(in srgb, var(--bad) 8%, transparent);

  h3 { color: var(--bad); font-size: 0.9rem }
  p { margin: 0.125rem 0 0; font-size: 0.875rem }
  button { margin-top: 0.5rem }
}

.clear {
  display: flex;
  align-items: center;
  gap: 0.5rem;
  background: color-mix(in srgb, var(--good) 10%, transparent);
  font-weight: 600;
}

.closed { background: var(--muted); font-size: 0.875rem }

.problem-bar {
  position: sticky;
  bottom: 0.75rem;
  z-index: 5;
  display: none;
  align-items: center;
  justify-self: center;
  gap: 0.375rem;
  padding: 0.5rem 1rem;
  border-radius: 2rem;
  background: #c4232f;
  box-shadow: 0 2px 10px #0005;
  color: white;
  font-weight: 600;
  text-decoration: none;
}

@media (max-width: 1160px) {
  .problem-bar { display: flex }
}
