// Pictures of the tune, with time running to the right and higher notes drawn higher.
// One unit across is one beat.
import random
import ./cut { Cut, Gap, return_beats }
import ./drift { Mark }
import ./song { Song }
import ./tune { Note, beats_per_phrase, song_beats, ticks_per_beat }

const height = 25

pub view SongRoll(song: Song, playhead: F64?) {
  <Lane beats={song_beats} label="The notes of {song.title}" playhead={playhead}>
    <Phrases/>
    <Notes song={song} from={0} to={song_beats} playhead={playhead}/>
  </Lane>
}

// A take that has no answer yet. The cover is always the same from where it starts to the edge, and
// there's no playhead on it, so it shows neither how long he has talked nor where the song is.
pub view TakeRoll(song: Song, cut: Cut, beat: F64) {
  leaves = cut.gap.leaves
  playhead = if beat < F64(leaves) { some(beat) } else { none }

  <Lane beats={song_beats} label="What you've taped so far" playhead={playhead}>
    <Phrases/>
    <Notes song={song} from={0} to={beat.ceil().to_int_clamped(0, leaves)} playhead={playhead}/>
    if playhead is none { <Cover from={leaves} to={song_beats}/> }
  </Lane>
}

// The whole song, for side B's player to mark. It isn't told where the song was due.
pub view MarkRoll(song: Song, leaves: Int, mark: Int?, playhead: F64?) {
  <div class="flagged">
    <Lane beats={song_beats} label="The notes of {song.title}" playhead={playhead}>
      <rect class="before-cut" width={leaves} height={height}/>
      <Phrases/>
      <Notes song={song} from={0} to={song_beats} playhead={playhead}/>
      <line class="cut-in" x1={leaves} x2={leaves} y2={height}/>
      if mark is some(beat) { <line class="mark" x1={beat} x2={beat} y2={height}/> }
    </Lane>
    <Flag class="cut-in" beat={leaves}>"he cut in"</Flag>
    if mark is some(beat) {
      <Flag class="mark" beat={beat}>"your mark, {beat} beats in"</Flag>
    }
  </div>
}

// A confirmed mark beside the place where the song was due.
pub view MarkComparison(song: Song, mark: Mark, playhead: F64?) {
  Gap { leaves, returns } = mark.gap

  <div class="flagged">
    <Lane
      beats={song_beats}
      label="The song, with {mark.gap.length()} beats covered"
      playhead={playhead}
    >
      <rect class="covered" x={leaves} width={returns - leaves} height={height}/>
      <Phrases/>
      <Notes song={song} from={0} to={leaves} playhead={playhead}/>
      <Notes class="unheard" song={song} from={leaves} to={song_beats} playhead={playhead}/>
      <Return song={song} from={returns} at={returns} playhead={playhead}/>
      <line class="mark" x1={mark.beat} x2={mark.beat} y2={height}/>
      <line class="due" x1={returns} x2={returns} y2={height}/>
    </Lane>
    <Flag class="mark" beat={mark.beat}>"your mark, {mark.beat} beats in"</Flag>
    <Flag class="due-flag" beat={returns}>"due here, {returns} beats in"</Flag>
  </div>
}

// A label that's centered on its beat, unless that would push it out of the picture.
view Flag(beat: Int, children: view(), ...small) {
  percent = 100.0 * F64(beat) / F64(song_beats)

  <small style.--at="{percent}%" ...>children()</small>
}

// The take above the song, with a ribbon from the notes that came back to where they belong.
pub view AnswerComparison(song: Song, cut: Cut, take_beat: F64?, song_beat: F64?) {
  (leaves, returns, due) = (cut.gap.leaves, cut.gap.returns, cut.due())

  // A take that slips back can run on past the end of the song.
  beats = max(song_beats, due + return_beats)

  <div class="comparison">
    <small>"Your tape"</small>
    <Lane beats={beats} label="Your tape, with {cut.talk} beats of talk" playhead={take_beat}>
      <Notes song={song} from={0} to={leaves} playhead={take_beat}/>
      <Cover from={leaves} to={due}/>
      <Return song={song} from={returns} at={due} playhead={take_beat}/>
    </Lane>
    <Ribbon beats={beats} top={due} bottom={returns}/>
    <small>"The song"</small>
    <Lane beats={beats} label="The song, which came back {returns} beats in" playhead={song_beat}>
      <Phrases/>
      <Notes song={song} from={0} to={leaves} playhead={song_beat}/>
      <Notes class="unheard" song={song} from={leaves} to={song_beats} playhead={song_beat}/>
      <Return song={song} from={returns} at={returns} playhead={song_beat}/>
      <line class="due" x1={due} x2={due} y2={height}/>
    </Lane>
    <small class="due-label" style.margin-left="{100.0 * F64(due) / F64(beats)}%">"due here"</small>
  </div>
}

view Return(song: Song, from: Int, at: Int, playhead: F64?) {
  <rect class="return" x={at} width={return_beats} height={height}/>
  <Notes
    class="returned"
    song={song}
    from={from}
    to={from + return_beats}
    shift={at - from}
    playhead={playhead}
  />
}

view Ribbon(beats: Int, top: Int, bottom: Int) {
  <svg class="ribbon" viewBox="0 0 {beats} 1" preserveAspectRatio="none" aria-hidden="true">
    <polygon points="{top},0 {top + return_beats},0 {bottom + return_beats},1 {bottom},1"/>
  </svg>
}

view Cover(from: Int, to: Int) {
  <rect class="cover" x={from} width={to - from} height={height}/>
  <polyline class="scribble" points={scribble(from, to)}/>
}

fn scribble(from: Int, to: Int) -> Text {
  var rng = random.new(from), points = "", x = F64(from) + 0.2, side = 1.0
  while x < F64(to) - 0.2 {
    y = F64(height) * (0.5 + 0.4 * side * rng.float() * rng.float())
    points.add("{x.to_fixed(2)},{y.to_fixed(1)} ")
    x += 0.04 + 0.16 * rng.float()
    side = -side
  }

  points
}

view Lane(beats: Int, label: Str, playhead: F64?, children: view()) {
  <svg
    class="lane"
    viewBox="0 0 {beats} {height}"
    preserveAspectRatio="none"
    role="img"
    aria-label={label}
  >
    children()
    if playhead is some(x) { <line class="playhead" x1={x} x2={x} y2={height}/> }
  </svg>
}

view Phrases() {
  for beat in 1..song_beats {
    <line class="beat" class.phrase={beat % beats_per_phrase == 0} x1={beat} x2={beat} y2={height}/>
  }
}

// Draws the notes between two beats of the song, moved to the right by `shift` beats.
view Notes(song: Song, from: Int, to: Int, playhead: F64?, shift: Int = 0, ...g) {
  <g ...>
    for note in song.tune.between(from, to) key note.start {
      start = in_beats(note.start) + F64(shift)
      end = min(in_beats(note.end), F64(to)) + F64(shift)
      <rect
        class="note"
        class.sounding={playhead is some(beat) and start <= beat < end}
        x={start}
        y={top_of(note, song)}
        width={end - start - 0.08}
        height="2.2"
        rx="0.15"
        ry="0.9"
      />
    }
  </g>
}

fn in_beats(ticks: Int) -> F64 { F64(ticks) / F64(ticks_per_beat) }

// A tune reaches from 5 semitones below its tonic to 14 above.
fn top_of(note: Note, song: Song) -> Int { 16 - (note.pitch - song.key.tonic) }
