.hour-strip {
  display: grid;
  grid-template-columns: repeat(24, 1fr);
  touch-action: pan-y pinch-zoom;
  user-select: none;
}

button {
  width: auto;
  min-width: 0;
  height: 1.8rem;
  min-height: 0;
  margin-inline: 1px;
  padding: 0;
  border-radius: 3px;
  background: light-dark(#e9ebee, #243049);
  cursor: pointer;
}

button[aria-pressed="true"] { background: var(--hour-color, light-dark(#2a9d84, #3dbf9a)); }
button[aria-pressed="true"].flagged { background: var(--overload-stripes); }
button:hover { box-shadow: inset 0 0 0 1.5px var(--foreground); }

.hour-scale {
  display: grid;
  grid-template-columns: repeat(4, 1fr);
  color: var(--muted-foreground);
  font-size: 0.72rem;
}

.hour-scale span { padding-left: 0.25rem; border-left: 1px solid var(--input); }
