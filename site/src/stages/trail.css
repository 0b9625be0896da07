h2 { font-size: 1.4rem; }

.trail {
  --line: 3px solid var(--answered);
  --branch: 2px dashed var(--input);
  margin: 0;
  padding: 0;
  list-style: none;
}

li {
  position: relative;
  display: grid;
  grid-template-columns: minmax(0, 3fr) minmax(0, 3fr) minmax(0, 6fr);
  align-items: center;
  gap: 0 0.75rem;
  min-height: 2.4rem;
  margin: 0;
  padding: 0.3rem 0.5rem 0.3rem 4rem;
  border-radius: var(--radius);
  overflow-wrap: anywhere;
}

li.trouble { background: color-mix(in oklab, var(--status-color) 10%, transparent); }

/* Each stop draws its own stretch of the main line. */
li::before {
  content: "";
  position: absolute;
  inset: 0 auto 0 calc(1rem - 1.5px);
  border-left: var(--line);
}

li:first-child::before { top: 50%; }
li:last-child:not(.beside)::before { bottom: 50%; }
li.unsure::before { border-left: 3px dotted var(--status-color); }

/* A run of questions that weren't to be asked is a loop, which leaves the line and comes back. */
li.beside::after {
  content: "";
  position: absolute;
  inset: 0 auto 0 1rem;
  width: calc(1.75rem + 1px);
  border-right: var(--branch);
}

li:not(.beside) + li.beside::after {
  top: 2px;
  border-top: var(--branch);
  border-top-right-radius: 1rem;
}

li.beside:not(:has(+ .beside))::after {
  bottom: 2px;
  border-bottom: var(--branch);
  border-bottom-right-radius: 1rem;
}

.stop {
  --mark-size: 1.1rem;
  position: absolute;
  top: 50%;
  left: 1rem;
  z-index: 1;
  display: flex;
  border-radius: 35%;
  background: var(--card);
  translate: -50% -50%;
}

.beside .stop { left: 2.75rem; }

li[data-status="skipped"] .question { color: var(--muted-foreground); }

.finding { display: block; color: var(--muted-foreground); }

.reason { color: var(--muted-foreground); font-size: 0.87rem; line-height: 1.3; }
.trouble .finding { display: block; color: var(--muted-foreground); }

.reason { color: var(--foreground); }

.absent { display: flex; align-items: baseline; gap: 0.6rem; padding-left: 0.5rem; font-size: 0.87rem; }

@media (max-width: 40rem) {
  li { grid-template-columns: 1fr 1fr; }
  .reason { grid-column: 1 / -1; }
}
