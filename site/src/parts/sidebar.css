.brand {
  height: auto;
  font: 600 1.1rem / 1.15 var(--font-heading);
  white-space: normal;
}

.promise { white-space: normal; }

.logo {
  --mark-size: 1rem;
  display: grid;
  grid-template-columns: auto auto;
  gap: 2px;
}

.step {
  display: grid;
  flex: none;
  place-items: center;
  width: 1.75rem;
  height: 1.75rem;
  border: 1px solid var(--input);
  border-radius: 50%;
  background: var(--card);
  font-size: 0.85rem;
}

.step :global(svg) { width: 1rem; height: 1rem; }

[aria-current] .step {
  border-color: var(--primary-text);
  background: var(--primary-text);
  color: var(--card);
}

.words { display: grid; min-width: 0; line-height: 1.3; }
.words small { overflow: hidden; color: var(--muted-foreground); font-weight: 400; text-overflow: ellipsis; }

@media (min-width: 48rem) {
  .title { max-width: 8em; }
  nav a { height: auto; min-height: 3.3rem; gap: 0.7rem; }
}
