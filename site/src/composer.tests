test "a number always gives the same song, and the next gives another" {
  expect compose(7) == compose(7)
  expect compose(7).tune != compose(8).tune
}

test "a song fills its eight bars, can be sung, and comes home" (number: SongNumber) {
  song = compose(number)
  notes = song.tune.notes
  expect notes.sum(note => note.end - note.start) == 64
  expect notes.all(note => -5 <= note.pitch - song.key.tonic <= 14)
  expect notes.last()?.pitch == song.key.tonic
}
