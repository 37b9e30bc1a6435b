.kinds { display: grid; grid-template-columns: repeat(auto-fit, minmax(12rem, 1fr)); gap: 0.75rem }

article {
  display: grid;
  gap: 0.8rem;
  align-content: start;
  padding: 0.9rem 1rem;
  border-radius: var(--radius);
  background: var(--paper);
}

h3 small { display: block; font-weight: 400 }

.season { display: grid; gap: 0.25rem; font-size: 0.82rem }
.when { display: flex; gap: 0.35rem; align-items: center; color: var(--muted-foreground) }
.miles { display: flex; justify-content: space-between; font-weight: 600 }

.electric { color: light-dark(#2563d4, #7aaaff) }
.fuel { color: light-dark(#57514a, #b9b2a8) }

.bar {
  display: flex;
  height: 1rem;
  border-radius: 4px;
  overflow: hidden;
  background: var(--border);
  forced-color-adjust: none;
}

.bar .electric { background: currentColor }
.bar .fuel { background: repeating-linear-gradient(135deg, currentColor 0 2px, transparent 2px 5px) }
.season p { margin: 0 }
.season .night { margin-top: 0.2rem; font-weight: 600 }

.skipped { justify-self: start; padding: 0 0.5rem; border: 1px solid var(--input); border-radius: 1rem }
