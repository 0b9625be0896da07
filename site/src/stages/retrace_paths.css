.paths {
  display: grid;
  grid-template-columns: 16rem minmax(0, 1fr);
  align-items: start;
  gap: 1rem;
}

.picker { --gap: 0.6rem; position: sticky; top: 1rem; padding: 0.75rem; }

ul {
  max-height: min(32rem, 100dvh - 10rem);
  margin: 0;
  padding: 0;
  overflow-y: auto;
  list-style: none;
}

li { margin: 0; }

button {
  display: flex;
  align-items: center;
  gap: 0.5rem;
  width: 100%;
  height: 36px;
  padding: 0 0.6rem;
  border-radius: var(--radius);
  outline-offset: -2px;
}

button:hover { background: var(--muted); }
button[aria-current] { background: var(--accent); }
button :is(b, small) { overflow: hidden; line-height: 1.5rem; text-overflow: ellipsis; white-space: nowrap; }

.marks { display: flex; gap: 3px; margin-left: auto; }

@media (max-width: 62rem) {
  .paths { grid-template-columns: minmax(0, 1fr); }
  .picker { position: static; }
  ul { max-height: 8rem; }
}
