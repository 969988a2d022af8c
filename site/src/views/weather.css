.outage, .outage label { display: flex; flex-wrap: wrap; align-items: center; gap: 0.5rem; }
.outage label { color: var(--muted-foreground); font-weight: 400; }

select {
  width: auto;
  field-sizing: content;
  border-color: #ffffff38;
  background-color: var(--dusk);
  font-weight: 550;
}

.skies { display: flex; margin: 0 0 -0.7rem var(--scale-width); }
.date { flex-basis: 0; min-width: 2.2rem; container-type: inline-size; }

.sky {
  justify-content: start;
  gap: 0.55rem;
  width: calc(100% - 3px);
  height: 3rem;
  padding: 0 1.6rem 0 0.6rem;
  border-color: #ffffff38;
  background-color: var(--dusk);
}

.sky:hover { border-color: var(--sun); }
.sky :global(svg) { flex: none; width: 1.45rem; height: 1.45rem; }
.bright { color: var(--sun); }
span { display: grid; line-height: 1.2; text-align: left; }

small {
  overflow: hidden;
  color: var(--muted-foreground);
  text-overflow: ellipsis;
  white-space: nowrap;
}

@container (max-width: 9rem) {
  .sky { background-image: none; }

  .sky {
    flex-direction: column;
    justify-content: center;
    gap: 0.1rem;
    padding: 0;
    font-size: 0.72rem;
  }

  small { display: none; }
}
