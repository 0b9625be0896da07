.legend {
  display: grid;
  grid-template-columns: repeat(auto-fit, minmax(6.5rem, 1fr));
  gap: 0.5rem;
}

.legend button {
  display: grid;
  place-content: start;
  gap: 0;
  padding: 0.45rem 0.55rem;
  border: 1px solid var(--border);
  border-radius: var(--radius);
  background: var(--card);
  color: var(--muted-foreground);
  font-size: 0.82rem;
  text-align: start;
}

.legend button:hover { border-color: var(--input); }
.legend button[aria-pressed="true"] { border-color: var(--foreground); box-shadow: 0 0 0 1px var(--foreground); }

.legend strong {
  --mark-size: 1rem;
  display: flex;
  align-items: center;
  gap: 0.5rem;
  color: var(--foreground);
  font-size: 1.3rem;
  font-variant-numeric: tabular-nums;
}

/* It stays in view however many questions there are. */
.explanation {
  position: sticky;
  bottom: calc(var(--bottom-bar) + 0.5rem);
  z-index: 2;
  display: flex;
  flex-wrap: wrap;
  align-items: center;
  justify-content: space-between;
  gap: 0.5rem 1rem;
  padding: 0.65rem 1rem;
  border-radius: var(--radius);
  background: color-mix(in oklab, var(--status-color) 13%, var(--card));
}

.explanation button { background: var(--card); }

.explanation h2,
.explanation p { margin: 0; }

.explanation h2 { font: 600 1rem / 1.5 var(--font-sans); overflow-wrap: anywhere; }
.explanation p { display: flex; flex-wrap: wrap; gap: 0 0.6rem; }

@media (width < 48rem) {
  .legend { display: flex; overflow-x: auto; padding: 1px; }
  .legend button { flex: none; }
  .explanation { font-size: 0.87rem; }
}
