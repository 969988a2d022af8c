header {
  position: sticky;
  top: 0;
  z-index: 5;
  border-bottom: 1px solid #ffffff1c;
  background: var(--night);
}

.bar {
  display: flex;
  flex-wrap: wrap;
  align-items: center;
  gap: 0 1.25rem;
  max-width: var(--page-width);
  margin-inline: auto;
  padding: 0.45rem var(--page-margin);
}

h1 {
  display: flex;
  flex: 1;
  align-items: center;
  gap: 0.55rem;
  font-size: 1.05rem;
  white-space: nowrap;
}

h1 :global(svg) { width: 1.5rem; height: 1.5rem; color: var(--sun); }
.summary { display: flex; gap: 1.1rem; }
.tools { display: flex; }

@media (max-width: 46rem) {
  .bar { column-gap: 0; padding-block: 0.2rem 0.4rem; }
  h1 { font-size: 0.9rem; }
  .summary { order: 1; width: 100%; font-size: 0.85rem; }
}
