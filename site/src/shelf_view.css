.shelf { display: grid; gap: 0.5rem; margin-top: 2rem; background: none }
header { display: flex; flex-wrap: wrap; justify-content: space-between; align-items: center }
h2 { font: 700 1.3rem var(--font-heading) }
p { color: #cfc6d8 }

ul {
  display: grid;
  grid-template-columns: repeat(auto-fill, minmax(min(100%, 16rem), 1fr));
  gap: 0.5rem;
  margin: 0.4rem 0 0;
  padding: 0;
  list-style: none;
}

/* Each tape looks like the spine of a cassette's case, with a link to each side. */
li {
  margin: 0;
  padding: 0.45rem 0.3rem 0.3rem;
  border-left: 1rem solid;
  border-radius: 0.25rem;
  color: var(--ink);
  background: var(--rule);
}

.label {
  display: flex;
  flex-wrap: wrap;
  justify-content: space-between;
  align-items: baseline;
  column-gap: 0.5rem;
  padding-inline: 0.5rem;
}

.tape-label { font-size: 0.8125rem; font-weight: 700 }
.title { color: #233a8c; font: italic 700 1.05rem var(--font-label) }

a {
  display: flex;
  flex-wrap: wrap;
  justify-content: space-between;
  align-items: baseline;
  column-gap: 0.5rem;
  padding: 0.4rem 0.5rem;
  border-radius: 0.25rem;
  color: inherit;
  text-decoration: none;
}

a:hover, a[aria-current] { background: var(--paper) }
a small, a em { color: inherit; font-size: 0.8125rem }
