fn quarter_notes(pitches: [Int]) -> List<Note> {
  List.filled_by(pitches.size, i => Note { start: i * 2, end: i * 2 + 2, pitch: pitches[i] })
}

test "three notes may come twice, but four may not" {
  expect Tune.from_notes(quarter_notes([60, 62, 64, 65, 60, 62, 64, 67])) is not none
  expect Tune.from_notes(quarter_notes([60, 62, 64, 65, 60, 62, 64, 65])) is none
}

test "a run that overlaps its own repeat is refused" {
  expect Tune.from_notes(quarter_notes([60, 62, 60, 62, 60])) is not none
  expect Tune.from_notes(quarter_notes([60, 62, 60, 62, 60, 62])) is none
}

test "a new rhythm doesn't excuse a repeat" {
  pitches = [60, 62, 64, 65]
  hurried = List.filled_by(4, i => Note { start: 8 + i, end: 9 + i, pitch: pitches[i] })
  expect Tune.from_notes(quarter_notes(pitches) + hurried) is none
}

test "notes that overlap are refused" {
  held = Note { start: 0, end: 3, pitch: 60 }
  expect Tune.from_notes([held, Note { start: 2, end: 4, pitch: 62 }]) is none
}

test "a stretch can be placed if it opens on a note and holds four" {
  tune = Tune.from_notes(quarter_notes([60, 62, 64, 65, 67, 69])) else panic("a scale is a tune")
  expect tune.can_be_placed(1, 5)
  expect not tune.can_be_placed(1, 4)
  expect not tune.can_be_placed(3, 9)
  expect not tune.can_be_placed(6, 12)
}
