.days { display: grid; gap: 0.375rem }

.bar {
  display: flex;
  flex-wrap: wrap;
  align-items: center;

  h2 { margin-inline-end: 0.5rem; font-size: 0.95rem }
  h2 small { font-weight: 400 }
}

/* A day's size doesn't follow its words, which can change as a press enters a half-typed quantity. */
ul {
  display: grid;
  grid-template-columns: repeat(auto-fill, minmax(min(17rem, 100%), 1fr));
  gap: 0.375rem;
  margin: 0;
  padding: 0;
  list-style: none;
}

li { display: grid; margin: 0 }

/* Part of a row shows, as a sign that it scrolls. */
.earlier { max-height: 13rem; overflow-y: auto; border-bottom: 1px solid var(--border) }

.fold[aria-expanded=true] :global(svg) { rotate: 180deg }

.day {
  display: grid;
  grid-template-columns: minmax(0, 1fr) auto;
  align-content: start;
  align-items: center;
  gap: 0 0.5rem;
  width: 100%;
  padding: 0.375rem 0.75rem;
  border: 1px solid var(--border);
  border-radius: 10px;
  outline-offset: -3px;
  background: var(--card);
  font-size: 0.875rem;
  line-height: 1.3;
  text-align: start;
  white-space: nowrap;

  strong { font-weight: 600; line-height: 1.5rem }
  small { grid-column: 1 / -1; color: var(--muted-foreground); font-size: 0.8125rem }
  &:hover { background: var(--muted) }
  &[aria-current=true] { border-color: var(--primary); box-shadow: inset 0 0 0 1px var(--primary) }
}

.unstarted { border-style: dashed; border-color: var(--muted-foreground); background: none }

/* On a phone, the days are the rows of one box, and each takes two lines. */
@media (max-width: 580px) {
  .bar {
    h2 { margin-inline-end: auto; line-height: 1.1 }
    h2 small { display: block; font-size: 0.75rem }
    button { padding-inline: 0.25rem }
  }

  ul {
    grid-template-columns: minmax(0, 1fr);
    gap: 0;
    border: 1px solid var(--border);
    border-radius: 6px;
    background: var(--card);
  }

  li + li { border-top: 1px solid var(--border) }

  .day {
    grid-template-columns: auto minmax(0, 1fr) auto;
    gap: 0 0.25rem;
    padding: 0.125rem 0.4375rem;
    border: 0;
    border-radius: 5px;
    font-size: 0.8125rem;

    strong { line-height: 1.125rem }
    small { font-size: 0.75rem; line-height: 1rem }
    .badge { min-height: 0; padding-block: 0; font-size: 0.75rem; line-height: 1rem }
    .badge, .mark { grid-area: 1 / 2 / auto / -1; justify-self: end }
    .due { grid-area: 2 / 1 / auto / 3; white-space: normal }
    .amount { grid-area: 2 / 3 }
    &[aria-current=true] { box-shadow: inset 0 0 0 2px var(--primary) }
  }

  .unstarted { background: var(--ground) }
}
