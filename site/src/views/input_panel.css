.fields { display: grid; grid-template-columns: minmax(0, 1fr); gap: 0.85rem; padding-top: 1rem }

h2 { padding-bottom: 0.3rem; border-bottom: 2px solid var(--paint) }

.identity { display: grid; grid-template-columns: minmax(0, 1fr) auto; gap: 1rem; align-items: center }

.key { display: block; margin-top: 0.75rem }

/* Each of these sits nearer to its own field than to the next. */
.rebate, .resale { margin-top: -0.85rem }
