.suggestions {
  display: grid;
  grid-template-columns: repeat(auto-fill, minmax(min(24rem, 100%), 1fr));
  gap: 1rem;
  padding: 0;
  list-style: none;
}

.card { --gap: 0.75rem; margin: 0; border-color: var(--warning-mark); }

.pair { display: grid; grid-template-columns: 1fr 1fr; gap: 0.5rem; }

.pair div {
  display: grid;
  align-content: start;
  padding: 0.5rem 0.75rem;
  border-radius: var(--radius);
  background: var(--paper);
  overflow-wrap: anywhere;
}
