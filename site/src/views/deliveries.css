.figure {
  line-height: 1.25;

  small { display: block; color: var(--muted-foreground) }
}

.flowed { display: inline-flex; align-items: center; gap: 0.25rem }
.flowed:not(.bad) { color: var(--muted-foreground) }

@media (max-width: 640px) {
  .figure small { display: inline }
}
