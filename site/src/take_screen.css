.take-count {
  display: flex;
  flex-wrap: wrap;
  justify-content: space-between;
  align-items: center;
  gap: 0.2rem 0;
  margin-bottom: -0.6rem;
  color: var(--faded-ink);
  font-size: 0.75rem;
  font-weight: 700;
  letter-spacing: 0.08em;
  text-transform: uppercase;
}

.tally { display: flex; gap: 0.15rem }

.tally span {
  display: grid;
  place-content: center;
  width: 1.1rem;
  height: 1.1rem;
  border-radius: 50%;
  color: white;
  background: var(--rule);
  font-size: 0.65rem;
}

.tally .right { background: var(--music) }
.tally .wrong { background: var(--announcer) }
.tally .off { background: var(--mark) }

.slider { border-radius: 0.4rem; outline-color: var(--mark); cursor: pointer; touch-action: none; user-select: none }

/* The answers look like a tape deck's keys. */
.choices { display: grid; grid-template-columns: repeat(3, minmax(0, 1fr)); gap: 0.5rem }

.choices button {
  position: relative;
  flex-direction: column;
  gap: 0.15rem;
  height: auto;
  padding: 0.8rem 0.3rem;
  border: 0;
  color: var(--paper);
  background: #3b3857;
  box-shadow: 0 5px 0 var(--night);
  white-space: normal;
  touch-action: manipulation;
}

.choices button:enabled:hover { background: var(--music) }

.choices .confirm { background: var(--mark) }

.choices button:disabled {
  color: var(--faded-ink);
  background: var(--paper-shade);
  box-shadow: 0 5px 0 var(--rule);
  opacity: 1;
}

.choices strong { display: flex; align-items: center; gap: 0.5rem; font-size: 1.2rem }
.choices small { color: inherit; opacity: 0.85 }
.key { position: absolute; top: 0.4rem; right: 0.5rem }
.key :global(kbd) { color: inherit }
.again { justify-self: center; margin-bottom: -0.5rem }

@media (max-width: 44rem) {
  .choices button { justify-content: start }
  .choices strong { flex-direction: column; gap: 0.2rem; font-size: 0.82rem }
}
