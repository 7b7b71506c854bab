import json
import ./shelves { answered, marked_right, shelf_with }

test "only the side that was answered last is picked up again, and only if it's unfinished" {
  expect shelf_with([]).side_to_reopen() is none
  expect shelf_with([answered(7, 10), answered(3, 9)]).side_to_reopen()
    == TapeSide { number: 3, side: :a }
  expect shelf_with([answered(7, 9), answered(3, 10)]).side_to_reopen() is none
  expect shelf_with([answered(7, 1), answered(3, 1), answered(7, 2)]).side_to_reopen()
    == TapeSide { number: 7, side: :a }

  a_sides = [answered(7, 10), answered(3, 9)]
  expect shelf_with(a_sides + [marked_right(7, 7)]).side_to_reopen()
    == TapeSide { number: 7, side: :b }
  expect shelf_with(a_sides + [marked_right(7, 8)]).side_to_reopen() is none
}

test "an answer that's refused doesn't count as the last" {
  var shelf = shelf_with([answered(7, 1), answered(3, 1), answered(7, 1)])
  shelf.record(7, "Tape 7", 1, :mark(marked_right(7, 2).marks[1]))
  expect shelf.side_to_reopen() == TapeSide { number: 3, side: :a }
}

test "each side's answers leave the other's alone" {
  shelf = shelf_with([answered(7, 2), marked_right(7, 3), answered(7, 3)])
  expect shelf.tape(7).answers == answered(7, 3).answers and shelf.tape(7).marks.size == 3
}

test "saving keeps the answers, the tapes' order and the side that was answered last" {
  shelf = shelf_with([answered(70, 2), answered(900, 10), answered(3, 1), marked_right(900, 2)])
  loaded = json.decode<Shelf>(json.encode(shelf))
  expect loaded == shelf and loaded.tapes.keys() == [70, 900, 3]
}
