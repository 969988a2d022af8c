.chart {
  margin: 0;
  padding-left: var(--scale-width);
  font-size: 0.78rem;
  color: var(--muted-foreground);
}

.plots { position: relative; display: grid; gap: 1.1rem; touch-action: pan-y pinch-zoom; }
.plot { position: relative; background: #ffffff12; }
.charge-plot { height: clamp(9rem, 26vh, 15rem); }
.flow-plot { height: 4.75rem; }
svg { position: absolute; width: 100%; height: 100%; overflow: visible; }
path { fill: none; stroke-linejoin: round; vector-effect: non-scaling-stroke; }

.night { fill: #050a16; opacity: 0.55; }
.blackout { fill: #ff5a4d; opacity: 0.25; }
.charge { stroke: var(--battery); stroke-width: 2.5; }
.charge-area { fill: var(--battery); opacity: 0.2; }
.advised { stroke: #fff; stroke-width: 1.5; stroke-dasharray: 6 5; opacity: 0.8; }
.reserve { stroke: var(--muted-foreground); stroke-dasharray: 2 4; }
.solar { fill: var(--sun); opacity: 0.9; }
.demand-area { fill: var(--house); opacity: 0.45; }
.demand { stroke: #5f8ff2; stroke-width: 1.75; }

.scale {
  position: absolute;
  inset: -0.5em calc(100% + 0.45rem) -0.5em auto;
  display: grid;
  align-content: space-between;
  line-height: 1;
  text-align: right;
}

.axis { position: relative; height: 1.9rem; }
.axis span { position: absolute; top: 0.45rem; translate: -50%; white-space: nowrap; }

.axis span::before {
  content: "";
  position: absolute;
  inset: -0.45rem auto 100% 50%;
  border-left: 1px solid;
}

.axis .midnight { color: var(--foreground); font-weight: 600; }

.cursor { position: absolute; inset-block: 0; background: #ffffff26; pointer-events: none; }

.runs-out { position: absolute; inset-block: 0; border-left: 1.5px solid var(--trouble); }
.runs-out span {
  position: absolute;
  padding: 0.1rem 0.45rem;
  background: var(--trouble);
  color: var(--night);
  font-weight: 650;
  white-space: nowrap;
}
.runs-out.flipped span { right: 0; }

.overload-mark { position: absolute; top: -0.8rem; translate: -50%; }
.overload-mark, .key.overload-key::before {
  width: 0.7rem;
  height: 0.6rem;
  background: var(--trouble);
  clip-path: polygon(0 0, 100% 0, 50% 100%);
}

.top-up-mark { position: absolute; bottom: 0; translate: -50%; }
.top-up-mark, .key.top-up-key::before {
  width: 0.8rem;
  height: 0.7rem;
  background: #d5b3ff;
  clip-path: polygon(50% 0, 100% 100%, 0 100%);
}

figcaption {
  display: flex;
  flex-wrap: wrap;
  align-content: start;
  gap: 0.2rem 1.1rem;
  font-size: 0.85rem;
}

figcaption strong { color: var(--foreground); }
.key { display: inline-flex; align-items: center; gap: 0.4rem; font-variant-numeric: tabular-nums; }
.key::before { content: ""; width: 0.9rem; }
.charge-key::before { border-top: 3px solid var(--battery); }
.advised-key::before { border-top: 2px dashed #fff; }
.reserve-key::before { border-top: 2px dotted; }
.solar-key::before { height: 0.6rem; background: var(--sun); }
.demand-key::before { height: 0.6rem; background: var(--house); }
.blackout-key::before { height: 0.6rem; background: #ff5a4d77; }

@media (max-width: 44rem) {
  .axis span:not(.midnight) { display: none; }
  figcaption { min-height: 4.3rem; }
}
