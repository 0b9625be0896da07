b {
  display: block;
  width: max-content;
  max-width: min(18rem, 32vw);
  overflow-wrap: anywhere;
  white-space: normal;
}

select {
  width: 100%;
  min-width: 10rem;
  max-width: 18rem;
  min-height: 1.9rem;
  padding-block: 0;
  border-color: transparent;
  background-color: color-mix(in oklab, var(--answered) 20%, var(--card));
}

select.absent {
  border: 1px dashed var(--input);
  background-color: var(--card);
  color: var(--muted-foreground);
}

select:hover { border-color: var(--input); }
