.summary {
  display: grid;
  grid-template-columns: repeat(auto-fit, minmax(min(100%, 22rem), 1fr));
  gap: 1rem 2rem;
  align-items: center;
}

.summary h2 { margin: 0.2rem 0 0.6rem; font-size: clamp(1.6rem, 4vw, 2.3rem) }
.summary .score { color: var(--announcer); font-weight: 700 }

figure {
  display: grid;
  gap: 0.6rem;
  margin: 0;
  padding: 1rem;
  border-radius: 0.6rem;
  color: #cfc6d8;
  background: var(--night);
}

figcaption { margin: 0; color: inherit }
.meter { display: grid; grid-template-columns: 8.2rem 1fr auto; gap: 0.6rem; align-items: center }
.meter.chosen { color: var(--lamp) }
.lamps { display: flex; gap: 3px }
.lamps span { flex: 1; height: 1rem; border-radius: 2px; background: #2f2d48 }
.lamps .lit { background: #8d8ba0 }
.chosen .lit { background: var(--lamp); box-shadow: 0 0 0.5rem #ffc05a88 }
