h3 { padding-block: 0.3em; border-bottom: 2px solid; font-size: 1em; }
h3::first-letter { text-transform: uppercase; }
ul { margin: 0; padding: 0; list-style: none; }

.run {
  display: grid;
  grid-template-columns: minmax(0, 1fr);
  margin: 0;
  padding-block: 0.45em;
  border-bottom: 1px solid var(--border);
}

.minutes { display: inline-block; }

@media screen {
  .day + .day { margin-top: 0.9rem; }
  .long { max-height: 70vh; overflow-y: auto; }
  .long h3 { position: sticky; top: 0; background: var(--card); }
  .minutes, .gauge { color: var(--muted-foreground); }
  .gauge b { color: var(--battery); font-size: 1rem; }
}

/* In one column, it's as close to the panel above as those in the aside are to each other. */
@media (width <= 62rem) {
  .panel { margin-top: -0.25rem; }
}

/* Each run is one line, beside its day. A grid of runs couldn't draw only the rows in view. */
@media screen and (width > 62rem) {
  .panel { grid-template-columns: minmax(0, 1fr) 20rem; column-gap: 2rem; }
  .runs, .no-runs { grid-column: 1 / -1; }

  .day {
    display: grid;
    grid-template-columns: 9rem minmax(0, 1fr);
    align-items: start;
    border-top: 2px solid;
  }

  h3 { padding-block: 0.55em; border-bottom: none; }

  .run {
    grid-template-columns: minmax(0, 1fr) minmax(0, 2fr) 20rem;
    align-items: baseline;
    column-gap: 1rem;
  }
}

@media print {
  h3 { margin-top: 0.5em; border-bottom-width: 1px; break-after: avoid; }

  .run {
    grid-template-columns: 10em minmax(0, 1fr) 15.5em;
    column-gap: 0.7em;
    padding-block: 0.3em;
    border-color: #bbb;
    font-size: 10pt;
    break-inside: avoid;
  }

  .no-runs { margin-top: 0.4em; }
}
