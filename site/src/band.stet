// Plays a song into samples. No sound outlasts its note, and only the melody is ever held across a
// beat. So the song can be cut on any beat where a note starts, without a click or a leftover echo.
import math { tau }
import random
import ./signal { sample_rate, seconds, soft_edges }
import ./song { Song, Tempo }
import ./tune { beats_per_bar, song_beats, ticks_per_beat }

// Each instrument is a sine wave that's bent by another, at `overtone` times its frequency. Much
// more brightness than this would cancel the note itself, and leave only its octave.
table Instrument | volume: F64 | overtone: F64 | brightness: F64 | ring_seconds: F64 {
  lead           | 0.36        | 1.0           | 1.1             | 0.9
  bass           | 0.2         | 1.0           | 1.2             | 0.35
  keys           | 0.045       | 2.0           | 1.0             | 0.16
}

table Drum | thump: F64 | hertz: F64 | rattle: F64 | ring_seconds: F64 {
  kick     | 0.26       | 52.0       | 0.0         | 0.06
  snare    | 0.08       | 170.0      | 0.1         | 0.04
  hat      | 0.0        | 0.0        | 0.04        | 0.015
}

pub fn samples_per_beat(tempo: Tempo) -> Size {
  // A minute holds the tempo's beats, each to within two samples.
  claim result * tempo <= 60 * sample_rate < (result + 2) * tempo

  samples_per_tick(tempo) * ticks_per_beat
}

fn samples_per_tick(tempo: Tempo) -> Size { sample_rate * 60 / (tempo * ticks_per_beat) }

pub fn perform(song: Song) -> List<F32> {
  claim result.size == song_beats * samples_per_beat(song.tempo)

  tick = samples_per_tick(song.tempo)
  beat_size = samples_per_beat(song.tempo)
  var samples = signal.silence(song_beats * beat_size)
  for note in song.tune.notes {
    play(edit samples[note.start * tick..note.end * tick], :lead, note.pitch)
  }

  for beat in 0..song_beats {
    accompany(edit samples[beat * beat_size..(beat + 1) * beat_size], song, beat)
  }

  samples
}

// The bass and a drum fall on the beat, and the chord and the hat halfway through it.
fn accompany(edit samples: [F32], song: Song, beat: Int) {
  root = song.chords[beat / beats_per_bar]
  offbeat = samples.size / 2
  play(edit samples, :bass, song.key.pitch(root) - 24)
  strike(edit samples[..offbeat], if beat % 2 == 0 { :kick } else { :snare })
  strike(edit samples[offbeat..], :hat)
  for degree in [root, root + 2, root + 4] {
    play(edit samples[offbeat..], :keys, song.key.pitch(degree % 7) - 12)
  }
}

fn play(edit samples: [F32], instrument: Instrument, pitch: Int) {
  turn = tau * signal.frequency(pitch)
  decay = (-seconds(1) / instrument.ring_seconds).exp()
  var strength = 1.0
  for i in 0..samples.size {
    angle = turn * seconds(i)
    bend = instrument.brightness * strength * (angle * instrument.overtone).sin()
    wave = (angle + bend).sin()
    samples[i] += F32(instrument.volume * strength * wave * soft_edges(i, samples.size))
    strength *= decay
  }
}

fn strike(edit samples: [F32], drum: Drum) {
  decay = (-seconds(1) / drum.ring_seconds).exp()
  var noise = random.new(0), strength = 1.0, angle = 0.0
  for i in 0..samples.size {
    // A skin is tightest when it's struck, so its pitch falls as it dies away.
    angle += tau * drum.hertz * (1.0 + strength) * seconds(1)
    wave = drum.thump * angle.sin() + drum.rattle * (2.0 * noise.float() - 1.0)
    samples[i] += F32(strength * wave * soft_edges(i, samples.size))
    strength *= decay
  }
}
