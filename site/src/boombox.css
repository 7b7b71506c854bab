.boombox { position: relative; container-type: inline-size }
svg { display: block; width: 100% }
text { text-anchor: middle }

.aerial { stroke: #b9b7c6; stroke-width: 4; stroke-linecap: round }
.handle { fill: none; stroke: #8d8ba0; stroke-width: 12 }
.feet { stroke: #0e0e1a; stroke-width: 9 }
.key { fill: #dddbe4 }
.key.record { fill: var(--announcer) }
.case { fill: #bdbac8; stroke: #e4e2ec; stroke-width: 3 }
.recess { fill: #17162a }
.rim { stroke: #eceaf2; stroke-width: 4 }
.cone { fill: #2b2942; stroke: #403d5c; stroke-width: 3 }
.cap { fill: #8d8ba0 }

.wheel { fill: #3b3857 }

/* On a screen 320 pixels wide, this makes the digits 13 pixels high. */
.digits { fill: var(--paper); font: 700 40px Arial, "Liberation Sans", sans-serif }

.dial { stroke: var(--lamp); stroke-width: 8; stroke-dasharray: 1.5 7.3; opacity: 0.6 }
.frequency { fill: var(--lamp); font-size: 12px }
.needle { fill: #ff6647 }
.lamp { fill: #3a2230 }
.lamp-words { fill: #85606a; font-size: 14px; font-weight: 700; letter-spacing: 1px }

.cassette { fill: #3b3857 }
.sticker { fill: var(--paper) }
.stripe { fill: #ee8a3c }
.song-title { fill: #233a8c; font: italic 700 17px var(--font-label) }
.tape-number { fill: var(--ink); font-size: 10px; letter-spacing: 2px }
.reel { fill: none; stroke: var(--paper); stroke-width: 4 }
.teeth { fill: none; stroke: var(--paper); stroke-width: 5; stroke-dasharray: 3 6.425 }

.on-air .lamp { fill: #ff4a2e; filter: drop-shadow(0 0 8px #ff4a2e) }
.on-air .lamp-words { fill: white }

/* His words grow over the cassette, as his voice covers the song. */
.bubble {
  position: absolute;
  inset: auto 24% 8% auto;
  max-width: 52%;
  padding: 1.5cqw 2.5cqw;
  border: 0.6cqw solid var(--paper);
  border-radius: 4cqw 4cqw 0 4cqw;
  background: var(--announcer);
  box-shadow: 0 1cqw 3cqw #0008;
  rotate: -3deg;
}

/* Once there are more than four lines, the latest ones show. */
.bubble p {
  display: flex;
  align-items: flex-end;
  max-height: 4.8em;
  overflow: hidden;
  overflow-wrap: anywhere;
  text-align: left;
  text-wrap: wrap;
  font: italic 700 4.4cqw/1.2 var(--font-heading);
}

@media (prefers-reduced-motion: reduce) {
  .moving { transform: none }
}
