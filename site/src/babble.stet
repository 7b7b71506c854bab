// What the announcer says, and when. Nothing here knows about the song or its tempo.
import random { Rng }

// The formants are the three lowest resonances of the mouth, in hertz.
pub table Vowel | first: F64 | second: F64 | third: F64 {
  a             | 730.0      | 1150.0      | 2450.0
  e             | 530.0      | 1800.0      | 2500.0
  ee            | 300.0      | 2250.0      | 2950.0
  o             | 520.0      | 880.0       | 2400.0
  oo            | 330.0      | 900.0       | 2250.0
  u             | 620.0      | 1220.0      | 2400.0
}

// A consonant is a hiss, or a hum that opens into the vowel. The second formant sets out from
// `locus`, in hertz, which is what tells the lips from the tongue.
pub table Consonant | locus: F64 | hiss: F64 {
  b                 | 800.0      | 0.0
  d                 | 1750.0     | 0.0
  g                 | 2100.0     | 0.0
  l                 | 1200.0     | 0.0
  m                 | 1000.0     | 0.0
  w                 | 650.0      | 0.0
  y                 | 2300.0     | 0.0
  sh                | 2000.0     | 2600.0
  z                 | 1600.0     | 4200.0
}

pub data Syllable {
  consonant: Consonant,
  vowel: Vowel,
  // The milliseconds from the start of this syllable to the start of the next.
  length: Length,
  // The voice's pitch, in hertz.
  pitch: F64,
  loudness: F64,
  ends_word: Bool,
}

pub type Length = Int where 70 <= it <= 700

pub type Babble { pub readonly syllables: List<Syllable> }
  // The babble never ticks evenly, and never swings long, short, long, short.
  claim every i in 1..@syllables.size { are_uneven(@syllables[i].length, @syllables[i - 1].length) }
  claim every i in 2..@syllables.size { are_uneven(@syllables[i].length, @syllables[i - 2].length) }
  // Nor does it loop: no run of syllables, however long, is followed by one in the same rhythm.
  claim every end in 0..=@syllables.size {
    every run in 1..=end / 2 { not keep_rhythm(@syllables, end - run, end, run) }
  }

// Whether each syllable in a stretch is about as long as the one that came `lag` before it.
fn keep_rhythm(syllables: [Syllable], from: Size, to: Size, lag: Size) -> Bool {
  require lag <= from <= to <= syllables.size
  claim result == every i in from..to {
    not are_uneven(syllables[i].length, syllables[i - lag].length)
  }

  for i in from..to {
    if are_uneven(syllables[i].length, syllables[i - lag].length) { return false }
  }

  true
}

// Whether one length is at least a fifth longer than the other.
fn are_uneven(a: Length, b: Length) -> Bool {
  claim result == (5 * (a - b) >= b or 5 * (b - a) >= a)

  5 * max(a, b) >= 6 * min(a, b)
}

// A longer babble from the same seed begins in the same way, so nothing in it hints at its end.
pub fn Babble.new(seed: Int, milliseconds: Int) -> Babble {
  claim result.syllables.sum(syllable => Int(syllable.length)) >= milliseconds

  var rng = random.new(seed), babble = Babble { syllables: [] }, spoken = 0
  var pace = pick_pace(edit rng)
  while spoken < milliseconds {
    // He rushes and drawls by turns, so counting his syllables makes a poor clock.
    if rng.chance(0.07) { pace = pick_pace(edit rng) }
    length = Length.of((pace * (rng.normal() * 0.5).exp()).to_int_clamped()) else continue
    if not babble.stays_uneven_with(length) or babble.would_loop_with(length) { continue }
    babble.say(invent_syllable(edit rng, length))
    spoken += length
  }

  babble
}

// A typical syllable's length, in milliseconds.
fn pick_pace(edit rng: Rng) -> F64 { 95.0 * 3.4.pow(rng.float()) }

fn Babble.stays_uneven_with(self, length: Length) -> Bool {
  @syllables[max(0, @syllables.size - 2)..].all(recent => are_uneven(length, recent.length))
}

// Whether a syllable of this length would end a run in the rhythm of the run just before it.
fn Babble.would_loop_with(self, length: Length) -> Bool {
  next = @syllables.size
  for run in 1..=(next + 1) / 2 {
    if are_uneven(length, @syllables[next - run].length) { continue }
    if keep_rhythm(@syllables, next + 1 - run, next, run) { return true }
  }

  false
}

fn Babble.say(edit self, syllable: Syllable) {
  proved require @stays_uneven_with(syllable.length) and not @would_loop_with(syllable.length)
  claim identical(@syllables, old @syllables + [syllable])

  @syllables.push(syllable)
}

fn invent_syllable(edit rng: Rng, length: Length) -> Syllable {
  stress = rng.float()
  Syllable {
    consonant: Consonant.all[rng.below(Consonant.all.size)],
    vowel: Vowel.all[rng.below(Vowel.all.size)],
    length,
    pitch: 95.0 + 100.0 * stress * stress,
    loudness: 0.65 + 0.35 * stress,
    ends_word: length > 300 or rng.chance(0.3),
  }
}

// What he has begun to say by this time, spelled out.
pub fn Babble.words_by(self, milliseconds: Int) -> Text {
  var words = "", start = 0
  for syllable in @syllables {
    if start > milliseconds { break }
    words.add("{syllable.consonant.name}{syllable.vowel.name}")
    if syllable.ends_word { words.add(" ") }
    start += syllable.length
  }

  words.trim()
}
