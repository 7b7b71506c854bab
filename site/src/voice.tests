import math
import ./band
import ./composer { compose }

test "the announcer talks for all of his time, loudly and without clipping" {
  samples = speak(Babble(each(1..=5), 4000), 4 * 32_000)
  expect samples.all(sample => sample.abs() < 1.0)
  for half_second in samples.chunks(16_000) { expect half_second.any(sample => sample.abs() > 0.3) }
}

// How alike a sound's loudness is to itself after each delay, in hundredths of a second.
// 1 means that it repeats exactly, and 0 that it's unrelated.
fn repetition(samples: [F32]) -> List<F64> {
  levels = List.filled_by(samples.size / 320, i => signal.level(samples, i * 320))
  mean = levels.sum() / F64(levels.size)
  swings = levels.map(level => level - mean)
  List.filled_by(
    241,
    delay => math.dot(swings[delay..], swings[..swings.size - delay]) / math.dot(swings, swings),
  )
}

test "the song's loudness has a pulse, and the announcer's has none" {
  set_time_limit(60s)
  expect repetition(band.perform(compose(1)))[23..].any(likeness => likeness > 0.4)
  talks = List.filled_by(20, seed => repetition(speak(Babble(seed, 8000), 8 * 32_000)))
  for delay in 23..=240 { expect talks.sum(talk => talk[delay]) / 20.0 < 0.1 }
}
