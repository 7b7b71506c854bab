.lane {
  display: block;
  width: 100%;
  height: var(--lane-height, 10rem);
  border-radius: 0.4rem;
  background: var(--paper-shade);
}

line, polyline { vector-effect: non-scaling-stroke }
.beat { stroke: var(--rule); opacity: 0.45 }
.beat.phrase { stroke-width: 2; opacity: 1 }
.playhead { stroke: var(--ink); stroke-width: 2 }
.note { fill: var(--note-color, var(--ink)) }
.note.sounding { fill: #ee7a1c }
.cover { fill: var(--announcer) }
.scribble { fill: none; stroke: #ffd9b0; stroke-width: 1.5; stroke-linejoin: round }

.comparison { --lane-height: 4.9rem; display: grid; grid-template-columns: auto minmax(0, 1fr); column-gap: 0.3rem }
.comparison small { color: var(--faded-ink); font-size: 0.8rem; text-align: center }
.comparison small:not(.due-label) { writing-mode: vertical-rl; rotate: 180deg }
.ribbon { grid-column: 2; display: block; width: 100%; height: 1.75rem }
.ribbon, .return { fill: #b4dbc9 }
.returned { --note-color: var(--music) }
.unheard { --note-color: #a99f92 }
.due { stroke: var(--announcer); stroke-width: 2; stroke-dasharray: 5 3 }

.comparison .due-label {
  grid-column: 2;
  width: max-content;
  margin-bottom: -0.75rem;
  translate: -50%;
  color: var(--announcer);
  font-weight: 700;
}

.flagged { position: relative }
.flagged .lane { overflow: visible }

.flagged small {
  position: absolute;
  top: 100%;
  left: clamp(var(--half-width), var(--at), 100% - var(--half-width));
  translate: -50%;
  font-size: 0.8rem;
  font-weight: 700;
  white-space: nowrap;
}

small.cut-in { --half-width: 2em }
small.mark, .due-flag { --half-width: 5.5em }
.before-cut { fill: var(--rule); opacity: 0.6 }
line.cut-in { stroke: var(--announcer); stroke-width: 2 }
small.cut-in, .due-flag { color: var(--announcer) }
.covered { fill: var(--announcer); opacity: 0.14 }
line.mark { stroke: var(--mark); stroke-width: 5 }

.flagged small.mark {
  top: auto;
  bottom: 100%;
  padding: 0 0.4rem;
  border-radius: 0.3rem;
  color: white;
  background: var(--mark);
}

@media (max-width: 44rem) {
  .lane { height: var(--lane-height, 6.5rem) }
}
