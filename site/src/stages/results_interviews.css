.answer {
  display: inline-block;
  max-width: 18rem;
  overflow: hidden;
  text-overflow: ellipsis;
  vertical-align: bottom;
}

.noted {
  display: inline-flex;
  align-items: center;
  gap: 0.4rem;
  color: var(--muted-foreground);
  vertical-align: bottom;
}

.noted.trouble {
  margin-left: -0.4rem;
  padding-inline: 0.4rem;
  border-radius: var(--radius);
  background: color-mix(in oklab, var(--status-color) 14%, transparent);
  color: var(--foreground);
}
