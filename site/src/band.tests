import ./composer { compose }
import ./tune { Tune }

// How much of this pitch there is in the samples.
fn presence(samples: [F32], pitch: Int) -> F64 {
  hertz = 261.626 * 2.0.pow(F64(pitch - 60) / 12.0)
  var x = 0.0, y = 0.0
  for i, sample in samples {
    angle = tau * hertz * F64(i) / 32_000.0
    x += F64(sample) * angle.cos()
    y += F64(sample) * angle.sin()
  }

  x.hypot(y)
}

test "every note is heard at its pitch, at the time that the tempo gives" {
  song = compose(each(1, 2, 3))
  samples = perform(song)
  pitches = List.filled_by(30, i => 56 + i)
  for note in song.tune.notes {
    start = note.start * 32_000 * 30 / song.tempo
    expect pitches.max_by(pitch => presence(samples[start + 3000..start + 6000], pitch))
      == note.pitch
  }
}

test "the song never clips, and is silent wherever it may be cut" {
  song = compose(each(1..=8))
  samples = perform(song)
  expect samples.all(sample => sample.abs() < 1.0)
  for beat in 1..song_beats {
    if song.tune.note_on(beat) is none { continue }
    at = beat * samples_per_beat(song.tempo)
    expect samples[at - 1].abs() < 0.001 and samples[at].abs() < 0.001
  }
}

// This looks at no more than 30 milliseconds.
fn peak(samples: [F32]) -> F64 { signal.level(samples, 0) }

// Taking the backing away leaves the melody alone, whose every note can then be found exactly.
test "at every tempo, each note fills just its own time, from the first bar to the last" {
  tempo = each(100..=126)
  song = Song { ..compose(tempo), tempo }
  no_tune = Tune.from_notes([]) else panic("no notes repeat")
  (whole, backing) = (perform(song), perform(Song { ..song, tune: no_tune }))
  melody = List.filled_by(whole.size, i => whole[i] - backing[i])
  eighth = 32_000 * 30 / tempo
  expect whole.size == 64 * eighth
  for note in song.tune.notes {
    sound = melody[note.start * eighth..note.end * eighth]
    expect peak(sound[..1]) == 0.0 and peak(sound[..160]) > 0.2
    expect peak(sound[sound.size - 320..]) > 0.01 and peak(sound[sound.size - 4..]) < 0.002
    expect [-12, -1, 0, 1, 12].max_by(step => presence(sound[..3000], note.pitch + step)) == 0
  }

  // The backing strikes afresh on every beat, and has died away by the next.
  for beat in backing.chunks(2 * eighth) {
    expect peak(beat[..1]) == 0.0
      and peak(beat[..320]) > 0.1
      and peak(beat[beat.size - 4..]) < 0.002
  }
}
