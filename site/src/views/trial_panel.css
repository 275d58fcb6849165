.trial { --gap: 0.75rem }

.settings {
  display: flex;
  flex-wrap: wrap;
  align-items: center;
  gap: 0.5rem;

  label { display: flex; flex-wrap: wrap; align-items: center; gap: 0.25rem 0.5rem }
  select { width: auto }
}

.verdict {
  display: flex;
  flex-wrap: wrap;
  align-items: center;
  gap: 0.5rem 1rem;

  p { flex: 1 1 16rem; max-width: none; margin: 0; font-weight: 600 }
}

.left { font-weight: 600 }
