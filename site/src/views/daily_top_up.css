.top-up { display: grid; grid-template-columns: minmax(0, 1fr) auto; align-items: center; }
h3 { color: var(--muted-foreground); font-size: 1em; font-weight: 400; }
.top-up p { grid-column: 1 / -1; font-size: 1.15rem; font-weight: 600; }
.top-up button { box-shadow: inset 0 0 0 1px #ffffff38; }
.remove { margin-inline-end: auto; }
