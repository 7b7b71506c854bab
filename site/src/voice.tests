test "the announcer talks for all of his time, loudly and without clipping" {
  samples = speak(Babble(each(1..=5), 4000), 4 * 32_000)
  expect samples.all(sample => sample.abs() < 1.0)
  for half_second in samples.chunks(16_000) { expect half_second.any(sample => sample.abs() > 0.3) }
}
