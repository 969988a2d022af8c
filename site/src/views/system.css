.system {
  align-self: stretch;
  align-content: space-between;
  gap: 1rem;
  border-color: #ffffff1f;
  background: #ffffff0a;
}

header button { box-shadow: inset 0 0 0 1px #ffffff38; }

dl { display: grid; grid-template-columns: 1fr 1fr; gap: 0.8rem; margin: 0; }
dl > div { display: block; }
dt { margin: 0; color: var(--muted-foreground); font-weight: 400; }
dd { margin: 0; font-size: 1.35rem; font-weight: 600; }

svg {
  width: 100%;
  max-width: 20rem;
  margin-inline: auto;
  stroke-linecap: round;
  stroke-linejoin: round;
}

.wall { fill: #3a4f78; }
.roof { fill: #26385c; }
.panels { fill: #2c5fc4; stroke: var(--house); stroke-width: 1.2; }
.window { fill: var(--night); stroke: #26385c; stroke-width: 2; transition: fill 0.5s; }
.lit .window { fill: var(--sun); filter: drop-shadow(0 0 7px var(--sun)); }
.outline { fill: none; stroke: #7084ab; stroke-width: 2; }
.level { fill: var(--battery); }
