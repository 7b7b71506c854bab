import codec
import sha256
import ./song

// This searches the tune by itself, and shares nothing with the proved check.
test "the notes heard on return are found once in the song" (number: SongNumber) {
  tape = Tape(number)
  notes = tape.song.tune.notes
  for gap in tape.a_cuts.map(cut => cut.gap) + tape.b_gaps {
    from = gap.returns * 2
    heard = notes.filter(note => from <= note.start < from + 12).map(note => note.pitch)
    var places = 0
    for i in 0..=notes.size - heard.size {
      if notes[i..i + heard.size].map(note => note.pitch) == heard { places += 1 }
    }

    expect heard.size >= 4 and places == 1
  }
}

test "gaps grow, and four of them end on a phrase" (number: SongNumber) {
  cuts = Tape(number).a_cuts
  expect cuts[0].gap.length() <= 7 and cuts[9].gap.length() >= 20
  expect cuts.count(cut => cut.gap.returns is 8 | 16 | 24) == 4
}

// Whether a gap suits a rung depends only on the rhythm, and there are 6 hooks and 3 bridges.
test "a tape can be dealt for every rhythm" {
  rhythms = List.filled_by(150, i => Tape(i + 1).song.tune.notes.map(note => note.start))
  expect Set.of(rhythms).size == 18
}

test "each answer is right about a third of the time" {
  var outcomes = List<Outcome>()
  for number in 1..=150 {
    outcomes.extend(Tape(number).a_cuts.map(cut => cut.outcome()))
  }

  for outcome in Outcome.all {
    expect 440 <= outcomes.count(other => other == outcome) <= 560
  }
}

test "side B has eight long takes, all different, and at most two end on a phrase" (
  number: SongNumber,
) {
  gaps = Tape(number).b_gaps
  expect Set.of(gaps).size == 8 and gaps.size == 8
  expect gaps.all(gap => 12 <= gap.returns - gap.leaves <= 22)
  expect gaps.count(gap => gap.returns is 8 | 16 | 24 | 32) <= 2
}

test "on side B, a take's place in the order says nothing of its length" {
  sides = List.filled_by(600, i => Tape(i + 1).b_gaps.map(gap => gap.length()))
  for i in 1..8 {
    longer = sides.count(side => side[i] > side[i - 1])
    shorter = sides.count(side => side[i] < side[i - 1])
    expect (longer - shorter).abs() < 75 and Set.of(sides.map(side => side[i])).size == 11
  }
}

test "on side B, where he cuts in doesn't say where the song is due" {
  var gaps = List<Gap>()
  for number in 1..=600 { gaps.extend(Tape(number).b_gaps) }
  for gap in Set.of(gaps) {
    expect 3 * gaps.count(other => other == gap) < gaps.count(other => other.leaves == gap.leaves)
  }
}

fn describe_label(song: Song) -> Text {
  "{song.title}, {song.band}, {song.tempo} bpm, {song.key.tonic} {song.key.mode.name}"
}

// Each take is the beat where the song leaves, the beats of talk, and the beat where it returns.
fn describe_takes(tape: Tape) -> Text {
  tape.a_cuts.map(cut => "{cut.gap.leaves}+{cut.talk}>{cut.gap.returns}").join(" ")
}

fn describe_side_b(tape: Tape) -> Text {
  tape.b_gaps.map(gap => "{gap.leaves}>{gap.returns}").join(" ")
}

// The first is of the songs and their A sides, and the second of their B sides.
fn fingerprints(first: SongNumber, last: SongNumber) -> (Text, Text) {
  var text = "", b_text = ""
  for number in first..=last {
    tape = Tape(number)
    notes = tape.song.tune.notes.map(note => "{note.start}-{note.end}:{note.pitch}").join(" ")
    chords = tape.song.chords.map(chord => "{chord}").join(" ")
    text.add("{describe_label(tape.song)}; {chords}; {notes}; {describe_takes(tape)}\n")
    b_text.add("{describe_side_b(tape)}\n")
  }

  (codec.hex(sha256.sha256(text)[..8]), codec.hex(sha256.sha256(b_text)[..8]))
}

// Shared links and the answers on people's shelves rely on a number giving the same tape forever.
// So if any of these tests fails, don't update it, but undo the change or give the new tapes new
// numbers. The cause may be a new version of Stet, whose `random` draws in another way.
test "some tapes are what they have always been" {
  (number, label, takes) = each(
    (
      1,
      "Velvet Parade, The Polite Buses, 110 bpm, 66 minor",
      "6+3>12 4+7>11 5+9>16 5+10>17 13+13>24 13+15>26 10+12>24 5+15>22 5+19>24 5+23>26",
    ),
    (
      2,
      "Satellite Parade, The Polite Tourists, 105 bpm, 67 major",
      "14+8>19 6+6>12 14+10>24 9+13>19 4+15>16 9+13>22 8+13>24 10+18>25 6+20>24 4+22>26",
    ),
    (
      99_999,
      "Paper Weather, The Instant Tourists, 119 bpm, 68 minor",
      "6+5>11 12+5>20 14+10>24 10+14>21 13+11>24 6+11>19 10+11>24 5+13>20 6+20>24 4+24>26",
    ),
  )
  expect describe_label(Tape(number).song) == label and describe_takes(Tape(number)) == takes
}

test "some B sides are what they have always been" {
  expect describe_side_b(Tape(1)) == "4>21 6>21 5>24 6>26 4>16 5>21 8>21 5>17"
  expect describe_side_b(Tape(99_999)) == "4>24 6>21 5>18 6>18 5>20 6>24 8>20 6>20"
}

test "every one of the 99,999 tapes can be dealt, and is what it has always been" {
  set_time_limit(120s)
  (first, side_a, side_b) = each(
    (0, "f310fee77bb02642", "c803e675dc71d6b1"),
    (10_000, "a6fa87813b56bde7", "d00ed6336ac303ea"),
    (20_000, "c9a83492f6c3cf63", "7f5757fb564b8ad6"),
    (30_000, "ed7dda419be80c4b", "98699dcbd46d5da9"),
    (40_000, "08f55ba490fe64df", "41cb18d4db55c6d3"),
    (50_000, "e11136683df11c04", "be62059cfc205501"),
    (60_000, "340374268efe5d0f", "30e4cd6121b26dc9"),
    (70_000, "5ed55f15365ee10b", "4572170e169bf56e"),
    (80_000, "e34e2502a33e325a", "9cb443e900888a26"),
    (90_000, "56e04b4ab293966a", "31c06be00e04496e"),
  )
  expect fingerprints(max(1, first), first + 9999) == (side_a, side_b)
}

expect song.song_count == 99_999
