.verdict { display: grid; gap: 0.4rem; }
h2 { font-size: clamp(1.6rem, 2.9vw, 2.35rem); line-height: 1.15; letter-spacing: -0.02em; }
em { font-style: normal; }
.good { color: var(--battery); }
.bad { color: var(--trouble); }
.energy-check { color: var(--muted-foreground); font-size: 1.05rem; }
.power-check { display: flex; gap: 0.5rem; font-weight: 500; }
.power-check :global(svg) { flex: none; margin-top: 0.2em; }
