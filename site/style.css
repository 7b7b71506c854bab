@import "stet/look";

@palette { color: #c8402b; gray: warm }

:root {
  color-scheme: light;
  scrollbar-color: #5b5878 var(--night);
  --night: #191a2e;
  --paper: #f8f0dd;
  --paper-shade: #eee2c6;
  --rule: #d5c6a3;
  --ink: #2a2740;
  --faded-ink: #655e6e;
  --announcer: #c8402b;
  --music: #14766e;
  --mark: #233a8c;
  --lamp: #ffc05a;
  --font-heading: Georgia, "Liberation Serif", serif;
  --font-label: "Segoe Print", "Bradley Hand", Georgia, "Liberation Serif", serif;
}

body {
  min-height: 100dvh;
  color: var(--paper);
  background: radial-gradient(60rem 26rem at 66% 11rem, #5b3450, transparent) no-repeat var(--night);
}

main {
  display: grid;
  grid-template-columns: minmax(0, 1fr);
  max-width: 66rem;
  margin: 0 auto;
  padding: 0.75rem 1.25rem 3rem;
  color: inherit;
  background: none;
}

/* The title and the boombox, which stands on the card below it. */
.room {
  display: grid;
  grid-template-columns: 1fr 1.3fr;
  gap: 0.5rem 2rem;
  align-items: end;
}

.room hgroup { align-self: center }
.room h1 { font-size: clamp(1.45rem, 4.3vw, 3.1rem); line-height: 1.05 }
.room h1 em { color: var(--lamp) }
.room hgroup p { margin-top: 0.75rem; font-size: 1.05rem; color: #cfc6d8 }

/* The paper insert from a cassette's case. What's in it is rearranged by its width in rem, so that
   large text counts as a narrow screen. */
.inlay {
  container-type: inline-size;
  display: grid;
  grid-template-columns: minmax(0, 1fr);
  gap: 0.9rem;
  padding: 2rem 1.75rem 1.5rem;
  border-radius: 0.6rem;
  --background: var(--paper);
  --card: var(--paper);
  --border: var(--rule);
  outline: none;
  color: var(--ink);
  background:
    linear-gradient(var(--announcer) 5px, #ee8a3c 0 10px, var(--lamp) 0 15px, transparent 0),
    var(--paper);
  box-shadow: 0 1.5rem 3rem #0007;
}

.inlay h2 { font: 700 1.75rem/1.2 var(--font-heading) }
.inlay p { font-size: 1rem }
.inlay hgroup p { color: var(--faded-ink) }

/* A toast is light, and would otherwise inherit the room's pale words. */
.toast { color: var(--ink) }

/* Side B's pictures have a label above them and another below. */
.has-flags { padding: 1.2rem 0 1rem }

.controls { display: flex; flex-wrap: wrap; gap: 0.6rem }
.controls button { min-height: 2.75rem; padding-inline: 1.1rem; font-size: 1rem; white-space: normal }
.controls button:not(.primary) { color: var(--ink); background: var(--paper-shade) }
.controls button:not(.primary):hover { background: var(--rule) }

@media (max-width: 44rem) {
  main { padding-inline: 0.6rem }
  .room { grid-template-columns: 1fr; text-align: center }
  .room hgroup p { margin-top: 0.3rem; font-size: 0.85rem }
  .inlay { padding: 1.75rem 0.9rem 1rem }
  .inlay h2 { font-size: 1.35rem }
  .controls button { flex: 1 1 auto; max-width: 100%; height: auto }
}

@container (width < 16.75rem) {
  .controls button { padding-inline: 0.5rem }
}
