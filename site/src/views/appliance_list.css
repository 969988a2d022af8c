/* These widths are fixed so that the hour scale and the power bars line up with every row's hours. */
.appliances {
  --handle: 1.75rem;
  --identity: 16rem;
  --daily: 5rem;
  --controls: 5.25rem;
  gap: 0.35rem;
}

.appliances > header { margin-bottom: 0.6rem; }

.over-hours {
  display: grid;
  grid-template-columns: calc(var(--handle) + var(--identity)) minmax(0, 1fr) calc(var(--daily) + var(--controls));
  align-items: center;
}

.ranking { gap: 0; }

.ranking > :global(li) {
  gap: 0;
  padding: 0.35rem 0;
  border-width: 1px 0 0;
  border-radius: 0;
  background: var(--card);
}

.ranking > :global(li > button) {
  flex: none;
  width: var(--handle);
  min-width: 0;
  margin: 0;
  touch-action: pinch-zoom;
}

.appliance {
  display: grid;
  flex: 1;
  grid-template-columns: var(--identity) minmax(0, 1fr) var(--daily) repeat(2, calc(var(--controls) / 2));
  align-items: center;
  min-width: 0;
}

.identity {
  display: grid;
  grid-template-columns: auto minmax(0, 1fr);
  align-items: center;
  gap: 0 0.6rem;
  line-height: 1.3;
}

.identity :global(svg) { grid-row: span 2; width: 1.4rem; height: 1.4rem; color: var(--battery); }
.identity b { overflow: hidden; font-weight: 600; text-overflow: ellipsis; white-space: nowrap; }
.identity:hover b { color: var(--primary-text); text-decoration: underline; }
.remove { margin-right: auto; }
small { color: var(--muted-foreground); font-size: 0.75rem; }

.daily { font-variant-numeric: tabular-nums; line-height: 1.2; text-align: right; }
.daily small { display: block; }
.star, input { justify-self: end; margin: 0; }
.star[aria-pressed="true"] { background: none; color: var(--sun); }
.star[aria-pressed="true"] :global(svg) { fill: #fbbf3c; }

.off { --hour-color: light-dark(#b4bac3, #4d5a73); color: var(--muted-foreground); }
.off .identity :global(svg) { color: inherit; }
.off b { text-decoration: line-through; }

@media (max-width: 46rem), (62rem < width < 76rem) {
  .over-hours { display: block; margin-left: var(--handle); }

  .appliance {
    grid-template-columns: minmax(0, 1fr) auto auto auto;
    gap: 0.3rem 0.1rem;
    padding-bottom: 0.3rem;
  }

  .hours { grid-area: 2 / 1 / auto / -1; }
}

/* A phone has no room for a day's energy here, and the itemized total has it too. */
@media (max-width: 30rem) {
  .daily { display: none; }
}
