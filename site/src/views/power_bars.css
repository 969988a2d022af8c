.power-bars {
  position: relative;
  display: grid;
  grid-template-columns: repeat(24, 1fr);
  height: 6.5rem;
  margin-block: 1.5rem 0.3rem;
}

.hour { position: relative; }
.hour > div { position: absolute; inset: auto 1px 0; border-radius: 3px 3px 0 0; }
.running { background: var(--house); }
.starting { background: var(--house); opacity: 0.3; }
.overloaded > div { background: var(--overload-stripes); }
.overloaded > .starting { opacity: 0.5; }

.limit {
  position: absolute;
  inset-inline: 0;
  border-top: 1px solid;
  color: var(--muted-foreground);
  font-size: 0.75rem;
  pointer-events: none;
}

.limit span {
  position: absolute;
  background: color-mix(in srgb, var(--card) 85%, transparent);
  line-height: 1.3;
  white-space: nowrap;
}

.surge-limit { border-top-style: dashed; }

/* One label is over its line and the other under, so they can't collide when the limits are close. */
.surge-limit span { bottom: 1px; }

.power-key { display: grid; gap: 0.35rem; }
h3 { font-size: 0.9rem; }
.power-key p, label { color: var(--muted-foreground); font-size: 0.8rem; font-weight: 400; }

i {
  display: inline-block;
  width: 0.65rem;
  height: 0.65rem;
  margin-right: 0.35rem;
  border-radius: 2px;
}

i.starting { margin-left: 0.8rem; }

/* In these widths the list has columns to the right of its hours, so the labels can go there. */
@media (46rem < width <= 62rem), (width >= 76rem) {
  .limit span { left: calc(100% + 0.4rem); }
}

@media (prefers-reduced-motion: no-preference) {
  .hour > div { transition: height 0.2s; }
}
