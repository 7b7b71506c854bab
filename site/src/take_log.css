.right { color: var(--music) }
.wrong { color: var(--announcer); font-weight: 700 }

/* Where the table would turn into tall cards, a take's six cells make two lines and a button. */
@media (max-width: 48rem) {
  .log :global(tbody tr) {
    display: grid;
    grid-template-areas:
      "number happened happened result hear"
      "talk talk given given hear";
    grid-template-columns: 4em 2.8em 1fr auto auto;
    gap: 0 0.2rem;
    align-items: center;
    padding: 0.3rem 0;
    font-size: clamp(0.75rem, 3.75vw, 0.9rem);
  }

  .log :global(tbody tr > *) {
    display: block;
    align-self: center;
    width: auto;
    height: auto;
    min-height: 0;
    margin: 0;
    padding: 0;
    border: 0;
    font-size: inherit;
    line-height: 1.4;
    text-align: start;
    white-space: nowrap;
  }

  .log :global(tbody tr > *::before) { content: none }
  .log :global(tbody tr > :nth-child(1)) { grid-area: number }
  .log :global(tbody tr > :nth-child(2)) { grid-area: talk }
  .log :global(tbody tr > :nth-child(3)) { grid-area: happened }
  .log :global(tbody tr > :nth-child(4)) { grid-area: given }
  .log :global(tbody tr > :nth-child(5)) { grid-area: result }
  .log :global(tbody tr > :nth-child(6)) { grid-area: hear }

  .talk, .said, .places { color: var(--faded-ink); font-size: 0.94em }
  .talk::after { content: " of talk" }
  .said { text-transform: lowercase }
  .said::before { content: "You said "; text-transform: none }
  button { width: 2.75rem; height: 2.75rem; margin: 0 }
}

/* With large text, two lines aren't enough. */
@container (width < 16.75rem) {
  .log :global(tbody tr) {
    grid-template-areas:
      "number result hear"
      "happened happened hear"
      "talk talk hear"
      "given given hear";
    grid-template-columns: 4em 1fr auto;
  }
}
