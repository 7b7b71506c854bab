.phrases { display: grid; grid-template-columns: repeat(4, minmax(0, 1fr)); margin-top: 0.25rem }
.phrases button { gap: 0.2rem; padding-inline: 0; color: var(--faded-ink) }
