.catalog :global([role="listbox"]) {
  height: min(28rem, 55dvh);
  max-height: none;
  overflow-y: auto;
}

.catalog :global([role="option"]) { cursor: pointer; }
h3 { padding: 0.7rem 0.5rem 0.2rem; color: var(--muted-foreground); font-size: 0.8rem; }
.kind { flex: 1; }
small { min-width: 3.5rem; text-align: right; }
footer { display: flex; align-items: center; justify-content: space-between; gap: 1rem; }
