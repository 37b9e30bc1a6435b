/* With a line of its own, it doesn't rewrap and move the chart under the pointer. */
.ahead { flex-basis: 100% }

details { min-width: 0; border: none }

/* With less padding, all four columns fit on a phone. */
@media (max-width: 30rem) {
  details :global(:is(th, td)) { padding-inline: 0.25rem; font-size: 0.75rem }
}
