.weave {
  --tile: 1.3rem;
  --mark-size: calc(var(--tile) - 4px);
  display: flex;
  gap: 0.75rem;
  overflow-x: auto;
  padding: 0 2px 4px 0;
}

.names {
  position: sticky;
  left: 0;
  z-index: 1;
  flex: none;
  max-width: min(14rem, 34vw);
  padding-right: 0.25rem;
  background: var(--card);
}

.name,
.band-title {
  overflow: hidden;
  color: var(--muted-foreground);
  font-size: 0.8rem;
  line-height: var(--tile);
  text-overflow: ellipsis;
  white-space: nowrap;
}

.name { height: var(--tile); }
.name.chosen { color: var(--primary-text); font-weight: 600; }

.band {
  display: grid;
  flex: var(--interviews) 0 auto;
  grid-template-columns: repeat(var(--interviews), minmax(var(--tile), 1fr));
  min-width: max(4.5rem, var(--interviews) * var(--tile));
  max-width: calc(var(--interviews) * 1.75rem);
}

.band-title {
  grid-column: 1 / -1;
  contain: inline-size;
  height: 1.5rem;
  margin-bottom: 0.35rem;
  font-weight: 600;
}

.band .band-title { border-bottom: 1px solid var(--border); }

.tile {
  display: grid;
  place-items: center;
  width: 100%;
  min-width: 0;
  height: var(--tile);
  min-height: 0;
  padding: 0;
  border-radius: 5px;
  scroll-margin: 0 0 9rem 15rem;
  transition: opacity 0.2s;
}

.tile.faded { opacity: 0.12; }
.tile:hover { background: var(--accent); }

.tile[aria-pressed="true"] {
  opacity: 1;
  outline: 2px solid var(--foreground);
  outline-offset: 0;
}
