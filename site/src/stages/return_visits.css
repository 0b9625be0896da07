.trips {
  display: grid;
  grid-template-columns: repeat(auto-fit, minmax(min(18rem, 100%), 1fr));
  align-items: start;
  gap: 1rem;
}

.trip { margin: 0; overflow-wrap: anywhere; }
.trip h2 { display: flex; align-items: center; gap: 0.4rem; margin: 0; }

.visit {
  margin-top: 0.8rem;
  padding-top: 0.7rem;
  border-top: 1px solid var(--border);
  break-inside: avoid;
}

/* These only take the focus when a finding removes the button that had it. */
.trip, .visit { outline: none; }

h3 { margin: 0; }
h3 button { font: inherit; }
h3 small { font-weight: 400; }

ul { margin: 0; padding: 0; list-style: none; }
li { display: grid; grid-template-columns: auto 1fr auto; gap: 0.55rem; margin: 0.35rem 0 0; }
li > :global(.mark) { margin-top: 0.3em; }
li p { margin: 0; }
li :is(b, small) { display: block; }

/* The button shares the task's line, which leaves the note its full width. */
@media screen {
  li { row-gap: 0; }
  li p { display: contents; }
  li p > :not(b) { grid-column: 2 / -1; }
  li button { grid-area: 1 / 3; align-self: start; }
  .print-only { display: none; }
}

/* With thousands of items, laying out those that are out of view would slow every finding. */
@media screen {
  .visit { content-visibility: auto; contain-intrinsic-block-size: auto 8rem; overflow-clip-margin: 0.5rem; }
}

/* On paper, each question has a line for its answer. */
@media print {
  .stack, .trips { display: block; }
  .trip { margin-bottom: 1.5rem; padding: 0; border: 0; }
  .trip h2 { break-after: avoid; }
  li { grid-template-columns: auto 1fr 35%; }
  li::after { content: ""; border-bottom: 1px solid; }
}
