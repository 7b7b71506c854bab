import math { tau }
import ./pulses { greatest, mean, strengths, swings }

expect are_uneven(100, 120) and are_uneven(120, 100)
expect not are_uneven(100, 119) and not are_uneven(100, 100)

fn babble_of(lengths: [Length]) -> Babble {
  var rng = random.new(0)
  Babble { syllables: lengths.map(length => invent_syllable(edit rng, length)) }
}

test "a syllable is refused if it would close a loop, even a rough or a long one" {
  expect babble_of([100, 200, 400, 100, 200]).would_loop_with(400)
  expect babble_of([650, 100, 200, 400, 110, 190]).would_loop_with(470)
  expect not babble_of([100, 200, 400, 100, 200]).would_loop_with(480)
  expect not babble_of([100, 200, 400, 100, 250]).would_loop_with(400)
  expect babble_of([100, 200, 400, 150, 300, 100, 200, 400, 150]).would_loop_with(300)
  expect not babble_of([]).would_loop_with(100)
}

// How closely the syllables keep to a pulse: 1 if they all start on it, and near 0 if they ignore
// it.
fn pulse_strength(lengths: [Int], period: Int) -> F64 {
  var x = 0.0, y = 0.0, start = 0
  for length in lengths {
    angle = tau * F64(start % period) / F64(period)
    x += angle.cos()
    y += angle.sin()
    start += length
  }

  x.hypot(y) / F64(lengths.size)
}

expect pulse_strength([250, 500, 750, 250], 250) > 0.99

// Forty or so starts that fall purely by chance score about 0.14.
test "the syllables keep to no pulse, from half a beat to a bar at any tempo" {
  babbles = List.filled_by(100, seed => Babble(seed, 10_000).syllables.map(it => Int(it.length)))
  for period in 230..=2400 by 10 {
    expect babbles.sum(lengths => pulse_strength(lengths, period)) / 100.0 < 0.17
  }
}

// Syllables could keep a beat by when they start, or by how any of them stand out from the rest.
type Cue = start | length | pitch | loudness | word_end | vowel | consonant

fn accents(syllables: [Syllable], cue: Cue) -> List<F64> {
  match cue {
    :start => List.filled(syllables.size, 1.0)
    :length => swings(syllables.map(it => F64(it.length)))
    :pitch => swings(syllables.map(it => it.pitch))
    :loudness => swings(syllables.map(it => it.loudness))
    :word_end => swings(syllables.map(it => if it.ends_word { 1.0 } else { 0.0 }))
    :vowel => swings(syllables.map(it => it.vowel.first))
    :consonant => swings(syllables.map(it => it.consonant.locus))
  }
}

// One babble's own strongest pulse, from ten a second to one in a slow bar.
fn own_pulse(babble: Babble, cue: Cue) -> F64 {
  lengths = babble.syllables.map(it => F64(it.length) / 1000.0)
  starts = List.filled_by(lengths.size, i => lengths[..i].sum())
  greatest(strengths(starts, accents(babble.syllables, cue), 0.4, 10.0))
}

// The best of so many rates scores about 6 by chance alone, and seldom over 12. A cue that kept
// time would score 20 to 50.
test "in a take's time, no babble has a pulse of its own" {
  cue = each(Cue.all)
  scores = List.filled_by(300, seed => own_pulse(Babble(seed, 10_000), cue))
  expect mean(scores) < 6.5 and greatest(scores) < 15.0
}

// A real pulse's score grows with the time, and chance's hardly does, so this finds faint ones.
test "no pulse emerges when he talks for a minute" {
  cue = each(Cue.all)
  scores = List.filled_by(40, seed => own_pulse(Babble(seed, 60_000), cue))
  expect mean(scores) < 9.0 and greatest(scores) < 18.0
}

test "he has no meter, such as a stress on every third syllable" {
  cue = each(Cue.all)
  for seed in 0..40 {
    syllables = Babble(seed, 60_000).syllables
    places = List.filled_by(syllables.size, i => F64(i))
    expect greatest(strengths(places, accents(syllables, cue), 1.0 / 8.0, 1.0 / 2.0)) < 18.0
  }
}

test "a count of the syllables doesn't tell the time" {
  counts = List.filled_by(200, seed => Babble(seed, 8000).syllables.size).sorted()
  expect counts[180] * 10 >= counts[20] * 14
}

test "a babble gives no sign of when it will end" (seed: Int, milliseconds: u16) {
  short = Babble(seed, milliseconds).syllables
  expect Babble(seed, Int(milliseconds) + 2000).syllables[..short.size] == short
}

test "the words appear as they're spoken" {
  first = Syllable {
    consonant: :b,
    vowel: :a,
    length: 100,
    pitch: 99.0,
    loudness: 1.0,
    ends_word: true,
  }

  babble = Babble { syllables: [first, Syllable { ..first, consonant: :sh, length: 200 }] }
  expect babble.words_by(99) == "ba"
  expect babble.words_by(100) == "ba sha"
}
