b { color: var(--paint-text); font-weight: 700; overflow-wrap: anywhere }
