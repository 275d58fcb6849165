.days { display: flex; flex-wrap: wrap; align-items: end; gap: 0.5rem }
.lists { display: grid; flex: 1 1 20rem; gap: 0.5rem; min-width: 0 }

/* A day's size doesn't follow its words, which can change as a press enters a half-typed quantity. */
ul {
  display: grid;
  grid-template-columns: repeat(auto-fill, minmax(min(17rem, 100%), 1fr));
  gap: 0.5rem;
  margin: 0;
  padding: 0;
  list-style: none;
}

li { display: grid; margin: 0 }
.earlier { max-height: 11.5rem; overflow-y: auto }

.fold {
  justify-self: start;

  &[aria-expanded=true] :global(svg) { rotate: 180deg }
}

.day {
  display: grid;
  grid-template-columns: minmax(0, 1fr) auto;
  align-content: start;
  align-items: center;
  gap: 0 0.5rem;
  width: 100%;
  padding: 0.375rem 0.75rem;
  border: 1px solid var(--border);
  border-radius: 10px;
  outline-offset: -3px;
  background: var(--card);
  font-size: 0.875rem;
  line-height: 1.3;
  text-align: start;
  white-space: nowrap;

  strong { font-weight: 600; line-height: 1.5rem }
  small { grid-column: 1 / -1; color: var(--muted-foreground); font-size: 0.8125rem }
  &:hover { background: var(--muted) }
  &[aria-current=true] { border-color: var(--primary); box-shadow: inset 0 0 0 1px var(--primary) }
}

.unstarted { border-style: dashed; border-color: var(--muted-foreground); background: none }
