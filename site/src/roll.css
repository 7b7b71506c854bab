.lane {
  display: block;
  width: 100%;
  height: var(--lane-height, 10rem);
  border-radius: 0.4rem;
  background: var(--paper-shade);
}

line, polyline { vector-effect: non-scaling-stroke }
.beat { stroke: var(--rule); opacity: 0.45 }
.beat.phrase { stroke-width: 2; opacity: 1 }
.playhead { stroke: var(--ink); stroke-width: 2 }
.note { fill: var(--note-color, var(--ink)) }
.note.sounding { fill: #ee7a1c }
.cover { fill: var(--announcer) }
.scribble { fill: none; stroke: #ffd9b0; stroke-width: 1.5; stroke-linejoin: round }

@media (max-width: 44rem) {
  .lane { height: var(--lane-height, 6.5rem) }
}
