b { color: var(--paint-text); font-weight: 700; overflow-wrap: anywhere }

/* High-contrast mode chooses the words' color, so the car's own goes beside them. */
@media (forced-colors: active) {
  b::before {
    content: "";
    display: inline-block;
    width: 0.7em;
    height: 0.7em;
    margin-inline-end: 0.3em;
    border-radius: 2px;
    background: var(--paint);
    forced-color-adjust: none;
  }
}
