.summary {
  display: grid;
  grid-template-columns: repeat(auto-fit, minmax(min(100%, 22rem), 1fr));
  gap: 1rem 2rem;
  align-items: center;
}

.summary h2 { margin: 0.2rem 0 0.6rem; font-size: clamp(1.6rem, 4vw, 2.3rem) }
.summary .score { color: var(--announcer); font-weight: 700 }

figure {
  display: grid;
  gap: 0.6rem;
  margin: 0;
  padding: 1rem;
  border-radius: 0.6rem;
  color: #cfc6d8;
  background: var(--night);
}

figcaption { margin: 0; color: inherit }
.meter { display: grid; grid-template-columns: 8.2rem 1fr auto; gap: 0.6rem; align-items: center }
.meter.chosen { color: var(--lamp) }
.lamps { display: flex; gap: 3px }
.lamps span { flex: 1; height: 1rem; border-radius: 2px; background: #2f2d48 }
.lamps .lit { background: #8d8ba0 }
.chosen .lit { background: var(--lamp); box-shadow: 0 0 0.5rem #ffc05a88 }

.drifts { gap: 0 }
.drifts figcaption { margin-bottom: 0.5rem }
.drifts small { color: inherit }
.drift-row { display: grid; grid-template-columns: 2.9rem minmax(0, 1fr) 5.9rem; gap: 0.6rem; align-items: center }
.axis { grid-column: 2; display: grid; grid-template-columns: 1fr auto 1fr }
.axis span:last-child { text-align: right }
.drift { color: var(--lamp); white-space: nowrap }
.drift.dropped { color: #9c99b0 }
.drift svg { width: 100%; height: 1.4rem; overflow: visible; stroke: currentColor; stroke-width: 2 }
.drift circle { fill: currentColor }
.dropped circle { fill: var(--night) }
.dropped .stem { stroke-dasharray: 3 3 }
.zero { stroke: #8d8ba0; stroke-width: 1 }

/* A phone needs the room for the picture, so there only a screen reader gets the word. */
@media (max-width: 44rem) {
  .drift-row { grid-template-columns: 2.9rem minmax(0, 1fr) 2.7rem }
  .amount small { font-size: 0 }
}

/* Here the lamps get a line of their own, and the axis's words reach past its ends. */
@container (width < 19rem) {
  .meter { grid-template-columns: 1fr auto; row-gap: 0.2rem }
  .lamps { grid-row: 2; grid-column: 1 / -1 }
  .axis { margin-inline: -1.25rem }
}
