.page { max-width: 86rem; margin: auto; padding: 1.25rem clamp(0.75rem, 2.5vw, 2rem) 3rem }

header { display: flex; flex-wrap: wrap; gap: 0.75rem; align-items: center; justify-content: space-between }
h1 { font-size: 1.6rem; letter-spacing: -0.025em }

main, .results { display: grid; grid-template-columns: minmax(0, 1fr); gap: 1rem; align-content: start }
main { margin-top: 1.25rem }

/* On a wide screen the inputs stay beside whichever result is being read. */
@media screen and (min-width: 60rem) {
  main { grid-template: auto 1fr / 23rem minmax(0, 1fr) }
  .answer, .results { grid-column: 2 }

  aside {
    grid-area: 1 / 1 / 3;
    align-self: start;
    position: sticky;
    top: 1rem;
    max-height: calc(100dvh - 2rem);
    overflow-y: auto;
    scrollbar-width: thin;
  }
}
