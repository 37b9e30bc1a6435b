h2 { font-size: clamp(1.4rem, 2.6vw, 2.1rem); line-height: 1.15; letter-spacing: -0.025em }

.bills { display: grid; grid-template-columns: repeat(auto-fit, minmax(15rem, 1fr)); gap: 1rem 2.5rem }

h3 {
  display: flex;
  gap: 1rem;
  justify-content: space-between;
  align-items: baseline;
  padding-bottom: 0.3rem;
  border-bottom: 2px solid var(--paint);
}

.total { font-size: 1.3rem }

dl { display: grid; grid-template-columns: auto 1fr; gap: 0.15rem 0.75rem; margin: 0.5rem 0 0 }
dt { color: var(--muted-foreground); font-weight: 400 }
dd { display: grid; grid-template-columns: 1fr 5rem; align-items: center; margin: 0; text-align: end }
.bar { height: 0.55rem; border-radius: 2px; background: var(--paint); forced-color-adjust: none }
small { display: block; margin-top: 0.4rem; padding-top: 0.4rem; border-top: 1px solid var(--border) }
