// Writes songs. It only proposes melodies, and Tune.from_notes decides which may be played.
import random { Rng }
import ./names
import ./song { Key, Mode, Song, SongNumber }
import ./tune { Note, Tune, beats_per_bar, beats_per_phrase, ticks_per_beat }

const ticks_per_bar = beats_per_bar * ticks_per_beat
const ticks_per_phrase = beats_per_phrase * ticks_per_beat
const lowest_degree = -3
const highest_degree = 8
const drafts_to_compare = 16

// A rhythm lists the length in ticks of each note in a phrase.
const hook_rhythms: List<List<Int>> = [
  [2, 1, 1, 2, 2, 2, 2, 4],
  [1, 1, 2, 2, 2, 1, 1, 2, 4],
  [3, 1, 2, 2, 2, 2, 4],
  [2, 2, 1, 1, 2, 3, 1, 4],
  [2, 2, 2, 1, 1, 2, 2, 4],
  [3, 1, 2, 1, 1, 2, 2, 4],
]

const bridge_rhythms: List<List<Int>> = [
  [3, 1, 2, 2, 3, 1, 2, 2],
  [2, 2, 3, 1, 2, 2, 4],
  [1, 1, 2, 1, 1, 2, 2, 2, 4],
]

// A melody under way. Its notes are degrees of the scale, until it's put in a key.
data Step { start: Int, end: Int, degree: Int }

// The same number always gives the same song. So it draws only with `below` and `float`, which Stet
// keeps the same from one release to the next.
pub fn compose(number: SongNumber) -> Song {
  var rng = random.new(number)
  mode: Mode = if rng.float() < 0.7 { :major } else { :minor }
  key = Key { tonic: 62 + rng.below(8), mode }
  chords = pick(edit rng, progressions(mode))
  Song {
    number,
    title: names.song_title(edit rng),
    band: names.band_name(edit rng),
    tempo: 100 + rng.below(27),
    key,
    tune: smoothest_tune(edit rng, key, chords),
    chords,
  }
}

table progressions(mode: Mode) -> List<List<Int>> {
  :major => [[0, 4, 5, 3, 1, 4, 3, 0], [0, 5, 3, 4, 5, 3, 4, 0], [0, 3, 1, 4, 3, 5, 4, 0]]
  :minor => [[0, 5, 2, 6, 3, 5, 6, 0], [0, 6, 5, 4, 3, 2, 6, 0]]
}

fn pick(edit rng: Rng, choices: [List<Int>]) -> List<Int> { choices[rng.below(choices.size)] }

fn pick_by_weight(edit rng: Rng, weights: [F64]) -> Int {
  var total = 0.0
  for weight in weights { total += weight }
  target = rng.float() * total
  var reached = 0.0
  for i, weight in weights {
    reached += weight
    if target < reached { return i }
  }

  panic("some weight is positive")
}

// A tune that moves by small steps is easier to keep in your head.
fn smoothest_tune(edit rng: Rng, key: Key, chords: [Int]) -> Tune {
  hook = pick(edit rng, hook_rhythms)
  bridge = pick(edit rng, bridge_rhythms)
  var tunes = List<Tune>()
  while tunes.size < drafts_to_compare {
    steps = draft(edit rng, chords, hook, bridge)
    notes =
      steps.map(step => Note { start: step.start, end: step.end, pitch: key.pitch(step.degree) })
    if Tune.from_notes(notes) is some(tune) { tunes.push(tune) }
  }

  tunes.min_by(tune => awkwardness(tune.notes)) else panic("there are several drafts")
}

// Leaps count against a tune, and so does rocking between two notes, which sounds the same all
// over.
fn awkwardness(notes: [Note]) -> Int {
  var total = 0
  for i in 1..notes.size {
    total += ((notes[i].pitch - notes[i - 1].pitch).abs() - 2).pow(2)
    if i >= 2 and notes[i].pitch == notes[i - 2].pitch { total += 6 }
  }

  total
}

// The form is a hook, its echo a little higher, a bridge at the top, and an echo that comes home.
fn draft(edit rng: Rng, chords: [Int], hook: [Int], bridge: [Int]) -> List<Step> {
  var steps = List<Step>()
  add_phrase(edit steps, edit rng, chords, hook, 1)
  add_phrase(edit steps, edit rng, chords, hook, 3, echoes_hook: true)
  add_phrase(edit steps, edit rng, chords, bridge, 6)
  add_phrase(edit steps, edit rng, chords, hook, 1, echoes_hook: true)
  steps[steps.size - 1].degree = 0
  steps
}

fn add_phrase(
  edit steps: List<Step>,
  edit rng: Rng,
  chords: [Int],
  rhythm: [Int],
  center: Int,
  echoes_hook: Bool = false,
) {
  for i, length in rhythm {
    start = steps.last()?.end else 0
    previous = steps.last()?.degree else center
    echo = if echoes_hook and i > 0 { some(steps[i].degree - steps[i - 1].degree) } else { none }
    weights = List.filled_by(highest_degree - lowest_degree + 1, offset => {
      degree = lowest_degree + offset
      pull = 1.0 / (4.0 + F64((degree - center).pow(2)))
      likeness = if echo == degree - previous { 12.0 } else { 1.0 }
      ease((degree - previous).abs()) * harmony(degree, start, chords) * pull * likeness
    })

    chosen = pick_by_weight(edit rng, weights)
    steps.push(Step { start, end: start + length, degree: lowest_degree + chosen })
  }
}

// How readily a singer moves by this many degrees.
table ease(leap: Int) -> F64 {
  0     => 2.0
  1     => 10.0
  2     => 4.0
  3..=4 => 0.7
  else  => 0.0
}

// A strong beat takes a note of its bar's chord, and other notes may pass between those.
fn harmony(degree: Int, tick: Int, chords: [Int]) -> F64 {
  is_in_chord = (degree - chords[tick / ticks_per_bar]).floor_mod(7) is 0 | 2 | 4
  is_strong = tick % (2 * ticks_per_beat) == 0
  if is_in_chord { 1.0 } else if is_strong { 0.0 } else { 0.7 }
}

expect (hook_rhythms + bridge_rhythms).all(rhythm => rhythm.sum() == ticks_per_phrase)
