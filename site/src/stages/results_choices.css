/* It only takes the focus when clearing a list removes the button that had it. */
section { padding: 0; border: none; outline: none; }

.card { --gap: 0.75rem; }
.card hgroup { flex: 1 1 16rem; }
.card :is(h2, h3, p, hgroup) { margin: 0; }

.listed {
  display: grid;
  grid-template-columns: minmax(0, 1fr) auto;
  align-items: center;
  gap: 0.3rem 0.5rem;
  padding-top: 0.6rem;
  border-top: 1px solid var(--border);
  overflow-wrap: anywhere;
}

.listed > :is(ul, p) { grid-column: 1 / -1; }
.listed ul { --gap: 0.35rem; margin: 0; padding: 0; list-style: none; }
.listed li { height: auto; max-width: 100%; margin: 0; font-size: 0.9rem; white-space: normal; }
.listed b { flex: none; }

form label, select { min-width: 0; }
footer { flex-wrap: wrap; }
