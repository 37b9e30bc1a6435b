.chart {
  position: relative;
  height: clamp(13rem, 30vh, 18rem);
  margin: 1.4rem 0.5rem 2.2rem 2.9rem;
  font-size: 0.75rem;
  color: var(--muted-foreground);
  white-space: nowrap;
  cursor: crosshair;
  touch-action: pan-y pinch-zoom;
}

.chart > *, .chart span { position: absolute; pointer-events: none }

.level { width: 100%; border-top: 1px solid var(--border) }
.level.zero { border-color: var(--input) }
.level span { right: calc(100% + 0.5rem); translate: 0 -50% }

.tick { top: calc(100% + 0.4rem); translate: -50%; line-height: 1.15; text-align: center }
.tick.at-end { translate: calc(-100% + 0.5rem); text-align: end }
.tick small { display: block; font-size: inherit }

svg { width: 100%; height: 100%; overflow: visible }
polygon { fill: var(--paint); opacity: 0.16 }

polyline {
  fill: none;
  stroke: var(--paint);
  stroke-width: 2.5px;
  stroke-linecap: round;
  stroke-linejoin: round;
  vector-effect: non-scaling-stroke;
}

.dot, .tie-mark { width: 13px; height: 13px; border-radius: 50%; translate: -50% -50% }
.dot { border: 2px solid var(--card); background: var(--paint); forced-color-adjust: none }
.tie-mark { border: 2.5px solid var(--foreground); background: var(--card) }

.tie-mark span {
  top: calc(100% + 0.6rem);
  left: 50%;
  padding: 0 0.45rem;
  border-radius: 1rem;
  background: var(--foreground);
  color: var(--card);
  font-weight: 600;
}

.rule { height: 100%; border-left: 1px dashed var(--input) }
.rule span { bottom: calc(100% + 0.15rem); color: var(--foreground) }
