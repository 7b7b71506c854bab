// A song is a tune with its chords, its one tempo and the words on its label.
import ./tune { Tune }

pub const song_count = 99_999
pub type SongNumber = Int where 1 <= it <= song_count

// In beats a minute.
pub type Tempo = Int where 100 <= it <= 126

pub type Mode = major | minor

// The tonic is a MIDI number.
pub data Key { tonic: Int, mode: Mode }

pub data Song {
  number: SongNumber,
  title: Text,
  band: Text,
  tempo: Tempo,
  key: Key,
  // For each bar, the degree of the scale that its chord is built on.
  chords: List<Int>,
  tune: Tune,
}

// Degree 0 is the tonic, 7 is the octave above it and -1 is the note below it.
pub fn Key.pitch(self, degree: Int) -> Int {
  semitones = match @mode {
    :major => [0, 2, 4, 5, 7, 9, 11]
    :minor => [0, 2, 3, 5, 7, 8, 10]
  }

  @tonic + 12 * degree.floor_div(7) + semitones[degree.floor_mod(7)]
}

expect Key { tonic: 60, mode: :major }.pitch(-1) == 59
expect Key { tonic: 60, mode: :minor }.pitch(9) == 75
