.page {
  display: grid;
  grid-template-columns: minmax(0, 1fr);
  gap: 0.875rem;
  max-width: 86rem;
  margin-inline: auto;
  padding: 0.875rem clamp(0.625rem, 2vw, 1.5rem) 3rem;
}

header {
  display: flex;
  flex-wrap: wrap;
  align-items: center;
  gap: 0.5rem 0.75rem;

  hgroup { flex: 1 1 10rem }
  h1 { margin: 0; font-size: 1.25rem; line-height: 1.2 }
  p { margin: 0; color: var(--muted-foreground); font-size: 0.875rem }
}

.tools { display: flex; gap: 0.25rem }

/* It stays in sight, since the change that failed may be far down the page. */
.unsaved {
  position: sticky;
  top: 0;
  z-index: 6;
  display: flex;
  flex-wrap: wrap;
  align-items: center;
  gap: 0.5rem 1rem;
  max-width: none;

  p { flex: 1 1 18rem; max-width: none; margin: 0 }
}

main {
  display: grid;
  grid-template-columns: minmax(0, 1fr) 20rem;
  gap: 0.875rem;
  align-items: start;
}

.work { display: grid; grid-template-columns: minmax(0, 1fr); gap: 0.875rem }
.form { --gap: 1rem; padding-top: 1rem }
.steps { padding-top: 0.375rem }

.number {
  display: inline-grid;
  place-items: center;
  width: 1.4rem;
  height: 1.4rem;
  border-radius: 50%;
  background: var(--muted);
  font-size: 0.8125rem;
}

:global([aria-selected=true]) .number { background: var(--primary); color: var(--primary-foreground) }

aside {
  position: sticky;
  top: 0.875rem;
  display: grid;
  gap: 0.875rem;
}

@media (max-width: 1160px) {
  .cycles { order: 1; width: 100% }
  main { grid-template-columns: minmax(0, 1fr) }

  aside {
    position: static;
    grid-template-columns: repeat(auto-fit, minmax(17rem, 1fr));
  }
}

@media (max-width: 480px) {
  header img, .number { display: none }
  header h1 { font-size: 1.05rem }
  header p { font-size: 0.75rem }
  .tools { gap: 0 }
}
