h3 { padding-block: 0.3em; border-bottom: 2px solid; font-size: 1em; }
h3::first-letter { text-transform: uppercase; }
ul { margin: 0; padding: 0; list-style: none; }

.run {
  display: grid;
  grid-template-columns: minmax(0, 1fr);
  margin: 0;
  padding-block: 0.45em;
  border-bottom: 1px solid var(--border);
}

.minutes { display: inline-block; }

@media screen {
  .day + .day { margin-top: 0.9rem; }
  .long { max-height: 70vh; overflow-y: auto; }
  .long h3 { position: sticky; top: 0; background: var(--card); }
  .minutes, .gauge { color: var(--muted-foreground); }
  .gauge b { color: var(--battery); font-size: 1rem; }
}

@media print {
  h3 { margin-top: 0.5em; border-bottom-width: 1px; break-after: avoid; }

  .run {
    grid-template-columns: 10em minmax(0, 1fr) 15.5em;
    column-gap: 0.7em;
    padding-block: 0.3em;
    border-color: #bbb;
    font-size: 10pt;
    break-inside: avoid;
  }

  .no-runs { margin-top: 0.4em; }
}
