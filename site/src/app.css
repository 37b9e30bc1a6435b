.page { max-width: 86rem; margin: auto; padding: 1.25rem clamp(0.75rem, 2.5vw, 2rem) 3rem }

header { display: flex; flex-wrap: wrap; gap: 0.75rem; align-items: center; justify-content: space-between }
h1 { font-size: 1.6rem; letter-spacing: -0.025em }

main, .results { display: grid; grid-template-columns: minmax(0, 1fr); gap: 1rem; align-content: start }
main { margin-top: 1.25rem }

/* On a narrow screen the verdict scrolls away, so it's repeated under the sliders. */
.running-answer {
  position: sticky;
  bottom: 0.5rem;
  margin-top: 0.75rem;
  padding: 0.6rem;
  border: 1px solid var(--input);
  border-radius: var(--radius);
  background: var(--popover);
  box-shadow: 0 4px 16px #0003;
  font-weight: 600;
  text-align: center;
}

/* On a wide screen the inputs stay beside whichever result is being read. */
@media screen and (min-width: 60rem) {
  main { grid-template: auto 1fr / 23rem minmax(0, 1fr) }
  .answer, .results { grid-column: 2 }
  .running-answer { display: none }

  aside {
    grid-area: 1 / 1 / 3;
    align-self: start;
    position: sticky;
    top: 1rem;
    max-height: calc(100dvh - 2rem);
    overflow-y: auto;
    scrollbar-width: thin;
  }
}
