.question {
  display: grid;
  gap: 2px;
  width: min(10rem, 32vw);
  line-height: 1.3;
  overflow-wrap: anywhere;
  white-space: normal;
}

.bar { display: flex; gap: 1px; height: 7px; overflow: hidden; border-radius: 4px; }
.bar span { min-width: 2px; background: var(--status-color); }
.bar span[data-status="absent"] { background: repeating-linear-gradient(135deg, var(--status-color) 0 1px, transparent 1px 4px); }
.bar span[data-status="skipped"] { opacity: 0.5; }

/* The headings wrap, so that the total is in view. */
.counts :global(th:not(:first-child)),
.counts :global(th:not(:first-child) *) { white-space: normal; text-align: end; }

.counts :global(:is(th, td):not(:first-child)) { padding-inline-start: 0; }
.counts :global(th button) { height: auto; }

.muted { opacity: 0.6; }
