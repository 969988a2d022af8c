.assumptions {
  display: grid;
  grid-template-columns: repeat(auto-fit, minmax(14rem, 1fr));
  gap: 1.25rem 2rem;
  padding: 0.5rem;
}

h2 { margin-bottom: 0.25rem; font-size: 0.95rem; }
p { color: var(--muted-foreground); }
