import ./cut { Gap }

// Each beat is one sample, which holds the beat's number.
fn counting_song() -> Master {
  Master { samples: List.filled_by(32, beat => F32(beat)), beat_size: 1 }
}

test "a take that skips two beats" {
  cut = Gap { leaves: 4, returns: 9 }.cut(:ahead, 2)
  heard = counting_song().splice(cut, [-1.0, -1.0, -1.0])
  expect heard == [0.0, 1.0, 2.0, 3.0, -1.0, -1.0, -1.0, 9.0, 10.0, 11.0, 12.0, 13.0, 14.0]
}

test "even an announcer who says nothing lets none of the song through" {
  cut = Gap { leaves: 4, returns: 8 }.cut(:faithful, 2)
  expect counting_song().record_interrupted(cut, Babble(0, 0))[3..9]
    == [3.0, 0.0, 0.0, 0.0, 0.0, 8.0]
}

test "uncovered, a slip back plays two beats twice" {
  cut = Gap { leaves: 4, returns: 8 }.cut(:back, 2)
  heard = counting_song().record_uncovered(cut, Babble(0, 0))
  expect heard[4..10].map(sample => (sample / 0.85).round()) == [4.0, 5.0, 6.0, 7.0, 8.0, 9.0]
  expect heard[10..12] == [8.0, 9.0]
}

test "a take on side B ends as he stops" {
  cut = Gap { leaves: 4, returns: 8 }.cut(:faithful, 2)
  heard = counting_song().record_until_silence(cut, Babble(0, 0))
  expect heard == [0.0, 1.0, 2.0, 3.0, 0.0, 0.0, 0.0, 0.0]
}
