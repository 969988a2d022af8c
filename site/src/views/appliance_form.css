.hour-choices { display: grid; grid-template-columns: repeat(6, 1fr); gap: 0.3rem; }

.hour-choices label {
  gap: 0.35rem;
  margin: 0;
  padding: 0.45rem;
  border-radius: 0.4rem;
  background: var(--secondary);
  font-size: 0.8rem;
  white-space: nowrap;
}

.hour-choices label:has(:checked) { background: var(--success-soft); font-weight: 600; }

@media (max-width: 38rem) {
  .hour-choices { grid-template-columns: repeat(3, 1fr); }
}
