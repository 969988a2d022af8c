.overloads { gap: 0.3rem; border-color: var(--trouble); }
h2 { display: flex; align-items: center; gap: 0.5rem; color: var(--trouble); }
details p + p, .overloads > p { margin-top: 0.5rem; }
