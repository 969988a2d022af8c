@import "stet/look";

@palette { color: #0d7a66; gray: cool }

:root {
  --radius: 0.6rem;
  --page-width: 86rem;
  --page-margin: clamp(0.75rem, 2.5vw, 2rem);
  --night: #0d1729;
  --dusk: #1a2b4a;
  --paper: light-dark(#f5f3ee, #0a101c);
  --background: light-dark(#fff, #121c2e);
  --card: light-dark(#fff, #121c2e);
  --popover: light-dark(#fff, #131d31);
  --secondary: light-dark(#eceff3, #212f4a);
  --border: light-dark(#e1e3e6, #26334b);
  --muted-foreground: light-dark(#5b636e, #b3bed0);
  --battery: light-dark(#0d7a66, #55e0b5);
  --sun: light-dark(#a86500, #fbbf3c);
  --house: light-dark(#3f66b5, #93b4f7);
  --trouble: light-dark(#c62f2f, #ff9085);
  --overload-stripes: repeating-linear-gradient(135deg, #d93c33 0 4px, #f0776c 4px 7px);
}

html { scroll-padding-top: 5rem; }
body { background: var(--paper); overflow-wrap: break-word; }
h1, h2, h3, p { margin: 0; }

.outlook {
  --scale-width: 2.6rem;
  padding-block: 1.5rem 2rem;
  background: linear-gradient(var(--night), var(--dusk));
}

.introduction { margin-bottom: -0.8rem; color: var(--sun); }
.outlook-controls { display: flex; flex-wrap: wrap; justify-content: space-between; gap: 0.75rem; }

.page-columns {
  display: grid;
  grid-template-columns: minmax(0, 1fr) 21rem;
  align-items: start;
  gap: 1.5rem;
  max-width: var(--page-width);
  margin-inline: auto;
  padding-inline: var(--page-margin);
}

.page-columns > :where(section, aside, div) {
  display: grid;
  grid-template-columns: minmax(0, 1fr);
  gap: 1.25rem;
}

@media (max-width: 62rem) {
  .page-columns { grid-template-columns: minmax(0, 1fr); }
}

.workings { padding-block: 1.5rem 2rem; }

.workings > :is(#extra-hours, .ledger, .assumptions) { grid-column: 1 / -1; }

.panel {
  display: grid;
  grid-template-columns: minmax(0, 1fr);
  gap: 0.9rem;
  padding: clamp(0.75rem, 2vw, 1.25rem);
  border: 1px solid var(--border);
  border-radius: 0.9rem;
  outline: none;
  background: var(--card);
}

.panel hgroup { flex: 1 1 16rem; }
.panel h2 { font-size: 1.15rem; }

.panel > header {
  display: flex;
  flex-wrap: wrap;
  align-items: center;
  justify-content: space-between;
  gap: 0.6rem;
}

.wide-dialog { width: 38rem; max-width: calc(100vw - 1.5rem); }

.fields {
  display: grid;
  grid-template-columns: repeat(auto-fit, minmax(9.5rem, 1fr));
  align-items: start;
  gap: 1rem;
}

.fields.pairs { grid-template-columns: 1fr 1fr; }

@media print {
  html, body { background: none; }
  .planner { display: none; }
}
