.quantity {
  width: 6rem;
  font-weight: 600;
  text-align: end;
}

.priority { border-inline-start: 7px solid var(--priority) }

.route {
  line-height: 1.25;

  strong { font-weight: 600 }
  small { display: block; color: var(--muted-foreground); font-weight: 400 }
}
