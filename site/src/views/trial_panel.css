.trial { --gap: 0.75rem }

.settings {
  display: flex;
  flex-wrap: wrap;
  align-items: center;
  gap: 0.5rem;

  label { display: flex; flex-wrap: wrap; align-items: center; gap: 0.25rem 0.5rem }
  select { width: auto }
  button { margin-inline-start: auto }
}

.verdict { margin: 0; font-weight: 600 }
.left { font-weight: 600 }
