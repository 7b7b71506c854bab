import ./composer { compose }

// How much of this pitch there is in the samples.
fn presence(samples: [F32], pitch: Int) -> F64 {
  hertz = 261.626 * 2.0.pow(F64(pitch - 60) / 12.0)
  var x = 0.0, y = 0.0
  for i, sample in samples {
    angle = tau * hertz * F64(i) / 32_000.0
    x += F64(sample) * angle.cos()
    y += F64(sample) * angle.sin()
  }

  x.hypot(y)
}

test "every note is heard at its pitch, at the time that the tempo gives" {
  song = compose(each(1, 2, 3))
  samples = perform(song)
  pitches = List.filled_by(30, i => 56 + i)
  for note in song.tune.notes {
    start = note.start * 32_000 * 30 / song.tempo
    expect pitches.max_by(pitch => presence(samples[start + 3000..start + 6000], pitch))
      == note.pitch
  }
}

test "the song never clips, and is silent wherever it may be cut" {
  song = compose(each(1..=8))
  samples = perform(song)
  expect samples.all(sample => sample.abs() < 1.0)
  for beat in 1..song_beats {
    if song.tune.note_on(beat) is none { continue }
    at = beat * samples_per_beat(song.tempo)
    expect samples[at - 1].abs() < 0.001 and samples[at].abs() < 0.001
  }
}
