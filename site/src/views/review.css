.verdict {
  --tone: var(--primary-text);
  display: flex;
  flex-wrap: wrap;
  align-items: center;
  justify-content: space-between;
  gap: 0.75rem;
  padding: 0.875rem 1rem;
  border-radius: 10px;
  background: color-mix(in srgb, var(--tone) 9%, transparent);
  outline: none;
  scroll-margin-top: min(4.5rem, 10vh);

  h2 { color: var(--tone) }
  p { margin: 0.125rem 0 0 }
  &.is-filed { --tone: var(--good) }
  &.is-refused { --tone: var(--bad) }
}

/* The warning about unsaved work stays at the top of the window, and is tall on a phone. */
:global(.page:has(.unsaved)) .verdict { scroll-margin-top: 45vh }

.seal { width: 2.5rem; height: 2.5rem; color: var(--good) }

.rank {
  padding: 0.125rem 0.5rem;
  border-radius: 5px;
  background: var(--priority);
  color: var(--night);
  font-size: 0.8125rem;
}

.taken { font-weight: 600 }
.outcome { font-weight: 600 }
