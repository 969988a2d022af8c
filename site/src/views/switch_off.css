.steps { display: grid; gap: 0.85rem; margin: 0; padding: 0; list-style: none; }

li {
  display: grid;
  grid-template-columns: auto minmax(0, 1fr);
  column-gap: 0.7rem;
  counter-increment: step;
}

li::before {
  content: counter(step);
  display: grid;
  grid-row: span 3;
  place-items: center;
  width: 1.6rem;
  height: 1.6rem;
  border-radius: 50%;
  background: var(--foreground);
  color: var(--card);
  font-weight: 600;
}

b { font-size: 1rem; }
small { color: var(--muted-foreground); }
.outcome { display: block; }
footer button { flex: 1 1 auto; }

@media print {
  .outcome + .outcome { margin-top: 0.5em; }
}
