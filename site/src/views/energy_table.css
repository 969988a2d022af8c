.share { display: grid; grid-template-columns: 2.6rem minmax(4rem, 1fr); align-items: center; }
.share i { height: 0.55rem; border-radius: 2px; background: var(--house); }

.totals {
  display: grid;
  grid-template-columns: repeat(auto-fit, minmax(8.5rem, 1fr));
  gap: 0.8rem;
  margin: 1.1rem 0.25rem 0;
}

.totals > div { display: block; }
dt { margin: 0; color: var(--muted-foreground); font-weight: 400; }
dd { margin: 0; font-size: 1.25rem; font-weight: 600; }
