.versions { display: flex; flex-wrap: wrap; align-items: center; gap: 0.5rem; }

.panels {
  --code-min-height: 14rem;
  --code-max-height: 14rem;
  display: grid;
  grid-template-columns: repeat(auto-fit, minmax(min(24rem, 100%), 1fr));
  gap: 1rem;
}

.panels > :global(*) { min-width: 0; align-content: start; justify-content: start; }
.panels :global(h2) { line-height: 1.9rem; }
.naming { align-items: end; }
