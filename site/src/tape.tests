// This searches the tune by itself, and shares nothing with the proved check.
test "the notes heard on return are found once in the song" (number: SongNumber) {
  tape = Tape(number)
  notes = tape.song.tune.notes
  for cut in tape.cuts {
    from = cut.gap.returns * 2
    heard = notes.filter(note => from <= note.start < from + 12).map(note => note.pitch)
    var places = 0
    for i in 0..=notes.size - heard.size {
      if notes[i..i + heard.size].map(note => note.pitch) == heard { places += 1 }
    }

    expect heard.size >= 4 and places == 1
  }
}

test "gaps grow, and four of them end on a phrase" (number: SongNumber) {
  cuts = Tape(number).cuts
  expect cuts[0].gap.length() <= 7 and cuts[9].gap.length() >= 20
  expect cuts.count(cut => cut.gap.returns is 8 | 16 | 24) == 4
}

// Whether a gap suits a rung depends only on the rhythm, and there are 6 hooks and 3 bridges.
test "a tape can be dealt for every rhythm" {
  rhythms = List.filled_by(150, i => Tape(i + 1).song.tune.notes.map(note => note.start))
  expect Set.of(rhythms).size == 18
}

test "each answer is right about a third of the time" {
  var outcomes = List<Outcome>()
  for number in 1..=150 { outcomes.extend(Tape(number).cuts.map(cut => cut.outcome())) }
  for outcome in Outcome.all {
    expect 440 <= outcomes.count(other => other == outcome) <= 560
  }
}
