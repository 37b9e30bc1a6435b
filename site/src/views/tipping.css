.tiles { display: grid; grid-template-columns: repeat(2, minmax(0, 1fr)); gap: 0.6rem }

@media (min-width: 76rem) {
  .tiles { grid-template-columns: repeat(4, minmax(0, 1fr)) }
}

.tile {
  display: grid;
  grid-template-columns: minmax(0, 1fr);
  gap: 0.15rem;
  align-content: start;
  height: auto;
  padding: 0.7rem 0.85rem;
  border: 2px solid transparent;
  border-radius: var(--radius);
  background: var(--paper);
  font-weight: 400;
  text-align: start;
  white-space: normal;
}

button.tile:hover { border-color: var(--input) }
button.tile[aria-pressed="true"] { border-color: var(--foreground) }
.tile strong { font-size: 1.15rem; line-height: 1.25 }
.tile select { width: 100%; text-overflow: ellipsis }

.findings { display: flex; flex-wrap: wrap; gap: 0 0.4rem; margin: 0; padding: 0; list-style: none }
.findings li { margin: 0 }
.side { font-size: 0.82rem; color: var(--muted-foreground) }
.caption { text-align: center }

@media (max-width: 30rem) {
  .tiles { grid-template-columns: minmax(0, 1fr); gap: 0.4rem }
  button.tile { grid-template-columns: 1fr auto; padding-block: 0.45rem }
  .tile strong { grid-column: 1 / 3 }
  .tile small { grid-area: 1 / 2 }
}

/* The tile's own colors would override those that the look gives a pressed button. */
@media (forced-colors: active) {
  button.tile[aria-pressed="true"] { border-color: CanvasText; background: Highlight; color: HighlightText }
  button.tile[aria-pressed="true"] .muted { color: inherit }
}
