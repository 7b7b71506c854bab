.phrases { display: grid; grid-template-columns: repeat(4, minmax(0, 1fr)); margin-top: 0.25rem }
.phrases button { gap: 0.2rem; padding-inline: 0; color: var(--faded-ink) }
.rules { padding-top: 0.8rem; border-top: 1px dashed var(--rule); color: var(--faded-ink) }

@container (width < 19rem) {
  .phrases { grid-template-columns: repeat(2, minmax(0, 1fr)) }
}
