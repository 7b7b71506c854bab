import json
import ./tape { Tape }

// Each pair is a tape's number and how many of its takes were answered.
fn shelf_with(tapes: [(SongNumber, Size)]) -> Shelf {
  var shelf = Shelf {}
  for (number, takes) in tapes {
    for i, cut in Tape(number).cuts[..takes] {
      shelf.record(number, "Tape {number}", i, Answer { cut, said: :back })
    }
  }

  shelf
}

test "only the newest tape is picked up again, and only if it's unfinished" {
  expect shelf_with([]).unfinished() is none
  expect shelf_with([(7, 10), (3, 9)]).unfinished() == 3
  expect shelf_with([(7, 9), (3, 10)]).unfinished() is none
}

test "saving keeps the answers, and which tape is the newest" {
  shelf = shelf_with([(70, 2), (900, 10), (3, 1)])
  loaded = json.decode<Shelf>(json.encode(shelf))
  expect loaded == shelf and loaded.tapes.keys() == [70, 900, 3]
}
