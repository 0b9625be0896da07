.read-back { display: grid; gap: 0.5rem; margin: 0; padding: 0; list-style: none; }
.read-back li { padding-left: 0.7rem; border-left: 2px solid var(--success-mark); overflow-wrap: anywhere; }
.read-back li:has(small) { border-color: var(--warning-mark); }
.read-back small { display: block; color: var(--warning); }
.read-back p { margin: 0; }

.help { display: block; margin-block: 0.5rem; }
.help dt { color: var(--foreground); }
.help dd { margin: 0 0 0.6rem; color: var(--muted-foreground); font-size: 0.9rem; }
