@import "stet/look";

/* The build works out the page's colors from this one, which is the blue of a gas flame. */
@palette { color: #2160d4; gray: cool }

:root {
  --radius: 8px;
  --font-size: 15px;
  --card: light-dark(#fff, #131c2b);
  --night: #0d1b33;
  --cut: #ff5a66;
  --good: light-dark(#0d7a4c, #5fdba3);
  --bad: light-dark(#c4232f, #ff8b93);
  --ground: light-dark(#eef2f7, #080e19);
  font-variant-numeric: tabular-nums;
}

html, body { background: var(--ground) }

/* A priority has the same color wherever it's shown. */
.priority-1 { --priority: #6aa2ff }
.priority-2 { --priority: #38cfe0 }
.priority-3 { --priority: #5fdba3 }
.priority-4 { --priority: #d3e05c }
.priority-5 { --priority: #ffbf57 }

.panel {
  min-width: 0;
  padding: 1rem 1.25rem;
  border: 1px solid var(--border);
  border-radius: 14px;
  background: var(--card);

  tr { --row-background: var(--card) }
  th { background: var(--card) }
}

h2 { margin: 0; font-size: 1.05rem }
h3 { margin: 0; font-size: 0.95rem }

/* The look pulls a question's detail up toward its title. */
dialog.confirm h2 { margin-bottom: 1rem }

.heading {
  display: flex;
  flex-wrap: wrap;
  align-items: center;
  justify-content: space-between;
  gap: 0.5rem 1rem;

  p { margin: 0; color: var(--muted-foreground); font-size: 0.875rem }
}

.good { color: var(--good) }
.bad { color: var(--bad) }

@media (max-width: 640px) {
  .panel { padding: 0.875rem }
}
