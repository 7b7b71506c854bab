import ./deck
import ./game
import ./place
import ./song { Song }
import ./wording

pub view Boombox(song: Song) {
  is_on_air = game.progress == :talking

  // The reels' turns could be counted while he talks, and would then show how long he had talked.
  hides_turns = game.progress is :talking | :marking

  <div class="boombox" class.on-air={is_on_air}>
    <svg
      viewBox="0 0 640 300"
      role="img"
      aria-label="A radio cassette recorder, holding side {game.side.label} of tape {song.number}"
    >
      <path class="aerial" d="M590 64 L628 8"/>
      <path class="handle" d="M130 64 V40 q0 -16 16 -16 H494 q16 0 16 16 V64"/>
      for i in 0..5 {
        <rect
          class="key"
          class.record={i == 0}
          x={226 + i * 38}
          y={if i < 2 and deck.is_playing { 55 } else { 46 }}
          width="35"
          height="24"
          rx="3"
        />
      }
      <path class="feet" d="M60 296 h70 M510 296 h70"/>
      <rect class="case" x="8" y="62" width="624" height="232" rx="18"/>
      <TapeCounter beat={place.on_counter}/>
      <Tuner station={song.number % 40}/>
      <Loudspeaker x={108}/>
      <Loudspeaker x={532}/>
      <Cassette song={song} turn={if hides_turns { 0.0 } else { deck.beat * 50.0 }}/>
    </svg>
    // A screen reader doesn't look inside the picture.
    <p class="sr-only">"Tape counter: {wording.describe_place(place.on_counter)}"</p>
    if is_on_air {
      <div class="bubble" aria-hidden="true"><p>{game.words_so_far()}</p></div>
    }
  </div>
}

view TapeCounter(beat: Int?) {
  <g class="tape-counter">
    <rect class="recess" x="26" y="71" width="76" height="46" rx="7"/>
    for x in [31, 65] {
      <rect class="wheel" x={x} y="75" width="32" height="38" rx="3"/>
    }
    <text class="digits" x="47 81" y="108">{beat?.zero_pad(2) else "--"}</text>
  </g>
}

view Tuner(station: Int) {
  <rect class="recess" x="112" y="76" width="502" height="36" rx="7"/>
  <path class="dial" d="M134 103 H502"/>
  for i in 0..6 {
    <text class="frequency" x={138 + i * 72} y="93">"{88 + i * 4}"</text>
  }
  <rect class="needle" x={154 + station * 8} y="79" width="3" height="30"/>
  <rect class="lamp" x="526" y="82" width="80" height="24" rx="4"/>
  <text class="lamp-words" x="566" y="99">"ON AIR"</text>
}

view Loudspeaker(x: Int) {
  <g transform="translate({x} 203)">
    <circle class="recess rim" r="77"/>
    <g class="moving" transform="scale({1.0 + 0.16 * deck.level})">
      <circle class="cone" r="60"/>
      <circle class="cone" r="44"/>
      <circle class="cap" r="22"/>
    </g>
  </g>
}

view Cassette(song: Song, turn: F64) {
  <rect class="recess" x="202" y="126" width="236" height="154" rx="10"/>
  <rect class="cassette" x="210" y="134" width="220" height="138" rx="7"/>
  <rect class="sticker" x="220" y="142" width="200" height="98" rx="4"/>
  <text class="song-title" x="320" y="166">{song.title}</text>
  <rect class="stripe" x="220" y="178" width="200" height="44"/>
  <rect class="recess" x="256" y="182" width="128" height="36" rx="18"/>
  <text class="tape-number" x="320" y="235">"TAPE {song.number} · SIDE {game.side.label}"</text>
  <path class="recess" d="M258 272 l8 -24 h108 l8 24"/>
  for x in [275, 365] {
    <g transform="translate({x} 200)">
      <circle class="reel" r="13"/>
      <circle class="teeth moving" r="9" transform="rotate({turn})"/>
    </g>
  }
}
