import math
import ./band
import ./composer { compose }
import ./pulses { greatest, mean, strengths, swings }

test "the announcer talks for all of his time, loudly and without clipping" {
  samples = speak(Babble(each(1..=5), 4000), 4 * 32_000)
  expect samples.all(sample => sample.abs() < 1.0)
  for half_second in samples.chunks(16_000) { expect half_second.any(sample => sample.abs() > 0.3) }
}

// How alike a sound's loudness is to itself after each delay, in hundredths of a second.
// 1 means that it repeats exactly, and 0 that it's unrelated.
fn repetition(samples: [F32]) -> List<F64> {
  levels = List.filled_by(samples.size / 320, i => signal.level(samples, i * 320))
  mean = levels.sum() / F64(levels.size)
  swings = levels.map(level => level - mean)
  List.filled_by(
    241,
    delay => math.dot(swings[delay..], swings[..swings.size - delay]) / math.dot(swings, swings),
  )
}

test "the song's loudness has a pulse, and the announcer's has none" {
  set_time_limit(60s)
  expect repetition(band.perform(compose(1)))[23..].any(likeness => likeness > 0.4)
  talks = List.filled_by(20, seed => repetition(speak(Babble(seed, 8000), 8 * 32_000)))
  for delay in 23..=240 { expect talks.sum(talk => talk[delay]) / 20.0 < 0.1 }
}

// What an ear could follow in a sound.
type Quality = loudness | pitch | brightness

fn measure(sound: [F64], quality: Quality) -> F64 {
  power = math.dot(sound, sound) + 1e-9
  match quality {
    :loudness => power.sqrt()
    :pitch => pitch_of(sound)
    :brightness => 1.0 - math.dot(sound[1..], sound[..sound.size - 1]) / power
  }
}

// A sound's period is the delay at which it's most like itself. This tries 80 to 250 hertz.
fn pitch_of(sound: [F64]) -> F64 {
  coarse = sound.chunks(8).map(chunk => chunk.sum())
  var period = 16, best = 0.0
  for delay in 16..=50 {
    likeness = math.dot(coarse[delay..], coarse[..coarse.size - delay])
    if likeness > best { (period, best) = (delay, likeness) }
  }

  4000.0 / F64(period)
}

test "the pitch that's measured is the one that he speaks at" {
  babble = Babble(each(1..=3), 10_000)
  sound = speak(babble, 10 * 32_000).map(sample => F64(sample))
  var start = 0
  for syllable in babble.syllables[..babble.syllables.size - 1] {
    middle = (start + syllable.length / 2) * 32
    if syllable.length > 250 {
      expect 0.9 < pitch_of(sound[middle..middle + 1280]) / syllable.pitch < 1.1
    }

    start += syllable.length
  }
}

// How many times stronger a sound's strongest pulse is than the rates on either side of it.
fn own_pulse(samples: [F32], quality: Quality) -> F64 {
  sound = samples.map(sample => F64(sample))
  track = List.filled_by(sound.size / 1280, i => measure(sound[i * 1280..(i + 1) * 1280], quality))
  times = List.filled_by(track.size, i => F64(i) * 0.04)
  scores = strengths(times, swings(track), 0.1, 10.0)
  greatest(List.filled_by(scores.size - 60, i => {
    scores[i + 30] / mean(scores[i..i + 26] + scores[i + 35..i + 61])
  }))
}

// With no pulse the score is about 8, and seldom over 15.
test "no one talk has a pulse in its loudness, its pitch or its brightness" {
  set_time_limit(60s)
  quality = each(Quality.all)
  expect own_pulse(band.perform(compose(1)), quality) > 20.0
  for seed in 0..8 {
    expect own_pulse(speak(Babble(seed, 30_000), 30 * 32_000), quality) < 20.0
  }
}

// The time that he's given is a whole number of beats, so it could tell him the tempo.
test "until he's cut off, he sounds the same however long he's been given" {
  babble = Babble(each(1..=3), 5000)
  (short, long) = (3 * band.samples_per_beat(110), 10 * band.samples_per_beat(126))
  expect speak(babble, short)[..51_000] == speak(babble, long)[..51_000]
}
