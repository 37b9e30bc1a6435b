.card.notice { margin-top: 1rem; padding-block: 0.75rem; background: var(--warning-soft) }
.notice p { flex: 1 1 20rem }

/* Without their icons, the four buttons fit in one row on a phone. */
@media (max-width: 30rem) {
  button :global(svg) { display: none }
}
