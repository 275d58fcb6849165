.figure {
  line-height: 1.25;

  small { display: block; color: var(--muted-foreground) }
}
