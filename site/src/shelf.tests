import json
import ./tape { Tape }

// Each pair is a tape's number and how many of its takes were answered.
fn shelf_with(tapes: [(SongNumber, Size)]) -> Shelf {
  var shelf = Shelf {}
  for (number, takes) in tapes {
    for i, cut in Tape(number).cuts[..takes] {
      shelf.record(number, "Tape {number}", i, Answer { cut, said: :back })
    }
  }

  shelf
}

fn mark_takes(edit shelf: Shelf, number: SongNumber, from: Size, to: Size) {
  for i in from..to {
    shelf.record_mark(number, "Tape {number}", i, Mark { gap: Tape(number).b_gaps[i], beat: 20 })
  }
}

test "only the side that was answered last is picked up again, and only if it's unfinished" {
  expect shelf_with([]).unfinished() is none
  expect shelf_with([(7, 10), (3, 9)]).unfinished() == TapeSide { number: 3, side: :a }
  expect shelf_with([(7, 9), (3, 10)]).unfinished() is none
  expect shelf_with([(7, 1), (3, 1), (7, 2)]).unfinished() == TapeSide { number: 7, side: :a }

  var shelf = shelf_with([(7, 10), (3, 9)])
  mark_takes(edit shelf, 7, 0, 7)
  expect shelf.unfinished() == TapeSide { number: 7, side: :b }
  mark_takes(edit shelf, 7, 7, 8)
  expect shelf.unfinished() is none
}

test "an answer that's refused doesn't count as the last" {
  var shelf = shelf_with([(7, 1), (3, 1), (7, 1)])
  mark_takes(edit shelf, 7, 1, 2)
  expect shelf.unfinished() == TapeSide { number: 3, side: :a }
}

test "each side's answers leave the other's alone" {
  var shelf = shelf_with([(7, 2)])
  mark_takes(edit shelf, 7, 0, 3)
  shelf.record(7, "Tape 7", 2, Answer { cut: Tape(7).cuts[2], said: :back })
  expect shelf.answers_to(7) == shelf_with([(7, 3)]).answers_to(7) and shelf.marks_on(7).size == 3
}

test "saving keeps the answers, the tapes' order and the side that was answered last" {
  var shelf = shelf_with([(70, 2), (900, 10), (3, 1)])
  mark_takes(edit shelf, 900, 0, 2)
  loaded = json.decode<Shelf>(json.encode(shelf))
  expect loaded == shelf and loaded.tapes.keys() == [70, 900, 3]
}

test "a shelf from before side B opens, and picks up the tape that was begun last" {
  answer = `{"cut":{"gap":{"leaves":6,"returns":12},"talk":3},"said":"back"}`
  tape = `{"title":"Old","answers":[` + answer + `]}`
  shelf = json.decode<Shelf>(`{"tapes":[[9,` + tape + `],[4,` + tape + `]]}`)
  expect shelf.answers_to(9).size == 1 and shelf.marks_on(9).is_empty()
  expect shelf.unfinished() == TapeSide { number: 4, side: :a }
}
