.status-label {
  display: inline-flex;
  align-items: center;
  gap: 0.45em;
  white-space: nowrap;
}

/* Each status has a shape of its own, so none depends on color alone. */
.mark {
  display: inline-block;
  flex: none;
  box-sizing: border-box;
  width: var(--mark-size, 0.95em);
  aspect-ratio: 1;
  border-radius: 22%;
  background: var(--status-color);
  print-color-adjust: exact;
}

.mark[data-status="skipped"] {
  border: 1px solid var(--status-color);
  background: linear-gradient(var(--status-color) 0 0) center / 45% 2px no-repeat;
}

.mark[data-status="absent"] {
  background: repeating-linear-gradient(135deg, var(--status-color) 0 1px, transparent 1px 4px);
}

.mark[data-status="missing"] {
  border: 3.5px solid var(--status-color);
  border-radius: 50%;
  background: none;
}

.mark[data-status="declined"] {
  border: 2px solid var(--status-color);
  border-radius: 50%;
  background: linear-gradient(135deg, transparent 42%, var(--status-color) 42% 58%, transparent 58%);
}

.mark[data-status="undecided"] {
  border: 2.5px dotted var(--status-color);
  border-radius: 50%;
  background: none;
}

.mark[data-status="off_path"] { clip-path: polygon(50% 0, 100% 50%, 50% 100%, 0 50%); }
.mark[data-status="unconfirmed"] { border-radius: 50%; }
