.slider { --thumb: 18px; display: grid; align-items: center }
.slider > * { grid-area: 1 / 1 }

/* The track spans just the distance that the middle of the thumb travels. */
.track { display: flex; gap: 2px; height: 7px; margin-inline: calc(var(--thumb) / 2) }
.track span { border-radius: 3px; background: var(--paint); forced-color-adjust: none }

input { appearance: none; width: 100%; height: 24px; min-height: 0; margin: 0; background: none; cursor: pointer }
input::-webkit-slider-runnable-track { height: var(--thumb); background: none }
input::-moz-range-track, input::-moz-range-progress { background: none }

input::-webkit-slider-thumb {
  appearance: none;
  width: var(--thumb);
  height: var(--thumb);
  margin: 0;
  border: 3px solid var(--foreground);
  border-radius: 50%;
  background: var(--card);
  box-shadow: none;
  clip-path: none;
}

input::-moz-range-thumb {
  box-sizing: border-box;
  width: var(--thumb);
  height: var(--thumb);
  border: 3px solid var(--foreground);
  border-radius: 50%;
  background: var(--card);
}

button { color: var(--foreground); font-size: inherit; text-decoration: underline dotted }
