.power-chart { position: relative; margin-block: 0.75rem 0.3rem; color: var(--muted-foreground); }

.power-bars {
  position: relative;
  display: grid;
  grid-template-columns: repeat(24, 1fr);
  height: 6.5rem;
}

.hour { position: relative; }
.hour > div { position: absolute; inset: auto 1px 0; border-radius: 3px 3px 0 0; }
.running { background: var(--house); }
.starting { background: var(--house); opacity: 0.3; }
.overloaded > div { background: var(--overload-stripes); }
.overloaded > .starting { opacity: 0.5; }

.limit { position: absolute; inset-inline: 0; border-top: 1px solid; pointer-events: none; }
.surge-limit { border-top-style: dashed; }

/* Any hour's bar may reach the top, so with no room beside the bars, the labels are a key above. */
.limit-labels {
  display: flex;
  flex-wrap: wrap;
  gap: 0.2rem 0.8rem;
  margin-bottom: 0.6rem;
  font-size: 0.75rem;
  line-height: 1.3;
  white-space: nowrap;
}

.limit-labels span { display: flex; align-items: center; gap: 0.35rem; }
.surge-label::before { content: ""; width: 1rem; border-top: 1px dashed; }
.running-label::before { content: ""; width: 1rem; border-top: 1px solid; }

.power-key { display: grid; gap: 0.35rem; }
h3 { font-size: 0.9rem; }
.power-key p, label { color: var(--muted-foreground); font-size: 0.8rem; font-weight: 400; }

i {
  display: inline-block;
  width: 0.65rem;
  height: 0.65rem;
  margin-right: 0.35rem;
  border-radius: 2px;
}

i.starting { margin-left: 0.8rem; }

/* In these widths the list has columns to the right of its hours, so the labels can go there. */
@media (46rem < width <= 62rem), (width >= 76rem) {
  .power-chart { margin-top: 1.5rem; }
  .limit-labels { margin: 0; }
  .limit-labels span { position: absolute; left: calc(100% + 0.4rem); }
  .limit-labels span::before { content: none; }

  /* One label is over its line and the other under, so they can't collide when the limits are close. */
  .running-label { translate: 0 100%; }
  .surge-label { margin-bottom: 1px; }
}

@media (prefers-reduced-motion: no-preference) {
  .hour > div { transition: height 0.2s; }
}
