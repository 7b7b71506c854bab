import json
import test_tabs { BrowserTab, TabStorageArea, css, role }
import ./listening {
  FakeSpeaker, answer_takes, clear_shelf, confirm_at, counter_digits, listen, open_game, start_take,
}
import ./shelf { Shelf, ShelvedTape }
import ./shelves { answered, marked_right, shelf_with }
import ./song { SongNumber }
import ./speaker { Speaker }

with Speaker = FakeSpeaker {}

const one_tape_lost = "One tape couldn't be read, and has been left off your shelf."
const shelf_lost = "Your shelf couldn't be read, so it's empty."

fn notices(tab: BrowserTab) -> List<Text> {
  tab.texts(role(:alert)).filter(it => not it.is_empty())
}

fn shelved_sides(tab: BrowserTab) -> List<Text> { tab.texts(css(".shelf small")) }

fn saved_text(tab: BrowserTab) -> Text { tab.stored(:unsent, "shelf") else "" }

fn all_stored(tab: BrowserTab) -> List<Text> {
  tab.stored_keys(:local).filter_map(key => tab.stored(:local, key))
    + tab.stored_keys(:unsent).filter_map(key => tab.stored(:unsent, key))
}

test "a damaged mark costs only its own tape, and its copy is kept until the shelf is cleared"
    with test_tabs {
  set_time_limit(120s)
  tab = open_game()
  for number in 1..=3 {
    tab.visit("/?tape={number}")
    tab.click("Start taping")
    answer_takes(tab, "ccc")
  }

  tab.visit("/?tape=2&side=b")
  tab.click("Start taping")
  confirm_at(tab, 20)
  damaged = saved_text(tab).replace(`"beat":20`, `"beat":33`)
  tab.store(:unsent, "shelf", damaged, is_heard: false)
  tab.visit("/")
  expect tab.is_visible("Start taping") and not any n in 1..=3 { tab.address() == "/?tape={n}" }
  tab.visit("/?tape=1")
  expect shelved_sides(tab) == ["1 of 3 so far", "3 of 3 so far"]
  expect notices(tab) == [one_tape_lost]

  tab.click("Go on with take 4")
  expect notices(tab) == [one_tape_lost]
  answer_takes(tab, "a")
  expect notices(tab) == []
  tab.reload()
  expect shelved_sides(tab) == ["2 of 4 so far", "3 of 3 so far"] and notices(tab) == []
  expect all_stored(tab).has(damaged)
  clear_shelf(tab)
  expect all_stored(tab).all(text => text == `{"tapes":[]}`)
}

test "a shelf that's cut off half way is empty, says so, and can be begun again" with test_tabs {
  tab = open_game()
  expect notices(tab) == []
  tab.click("Start taping")
  answer_takes(tab, "c")
  damaged = saved_text(tab).first_bytes(saved_text(tab).size / 2)
  tab.store(:unsent, "shelf", damaged, is_heard: false)
  tab.reload()
  expect tab.count(css(".shelf li")) == 0 and notices(tab) == [shelf_lost]
  tab.click("Start taping")
  answer_takes(tab, "a")
  expect shelved_sides(tab) == ["1 of 1 so far"] and notices(tab) == []
  expect all_stored(tab).has(damaged)
}

type Field = title | answers | cut | gap | leaves | returns | talk | said | marks | beat

table Junk | text: Str {
  nothing  | "null"
  truth    | "true"
  negative | "-1"
  too_big  | "100000"
  fraction | "4.5"
  nested   | "[[[]]]"
}

type Harm =
  | wrong_value(Field, Junk)
  | misspelled(Field)
  | given_twice(Field)
  | wrong_number(Junk)
  | number_of_tape_2
  | replaced(Junk)

// Tape `number`, with as many takes right on each side as its number.
fn whole_tape(number: SongNumber) -> ShelvedTape {
  shelf_with([
    answered(number, number, head: :paced(100)),
    marked_right(number, number),
  ]).tapes[number]
}

// That tape as it's saved.
fn entry(number: SongNumber, harm: Harm? = none) -> Text {
  tape = json.encode(whole_tape(number))
  (key, value) = match harm {
    none => ("{number}", tape)
    some(:wrong_value(field, junk)) =>
      ("{number}", rename_last(tape, field, "{field.name}\":{junk.text},\"was"))
    some(:misspelled(field)) => ("{number}", rename_last(tape, field, "{field.name}x"))
    some(:given_twice(field)) =>
      ("{number}", rename_last(tape, field, "{field.name}\":5,\"{field.name}"))
    some(:wrong_number(junk)) => (junk.text, tape)
    some(:number_of_tape_2) => ("2", tape)
    some(:replaced(junk)) => return junk.text
  }

  "[{key},{value}]"
}

fn rename_last(tape: Str, field: Field, name: Str) -> Text {
  parts = tape.split_text("\"{field.name}\"").list()
  "{parts[..parts.size - 1].join("\"{field.name}\"")}\"{name}\"{parts[parts.size - 1]}"
}

fn shelf_text(entries: [Text]) -> Text { `{"tapes":[` + entries.join(",") + `]}` }

fn open_with(area: TabStorageArea, text: Str) -> BrowserTab {
  tab = open_game(address: "/?tape=2")
  tab.store(area, "shelf", text, is_heard: false)
  tab.reload()
  tab
}

// Tape 2 is never harmed. An earlier version's shelf is in :local.
test "whatever harm comes to some tapes, the rest are kept whole and the loss is told" (
  to_1: Harm?,
  to_3: Harm?,
  to_4: Harm?,
  is_earlier: Bool,
) with test_tabs {
  harms: List<(SongNumber, Harm?)> = [(1, to_1), (2, none), (3, to_3), (4, to_4)]
  text = shelf_text(harms.map(((number, harm)) => entry(number, harm: harm)))
  kept = harms.filter(it => it.1 is none).map(it => it.0)
  tab = open_with(if is_earlier { :local } else { :unsent }, text)
  expect shelved_sides(tab) == kept.flat_map(n => ["{n} of {n} so far", "{n} of 8 marked"])
  expect notices(tab) == match 4 - kept.size {
    0 => []
    1 => [one_tape_lost]
    lost => ["{lost} tapes couldn't be read, and have been left off your shelf."]
  }
}

test "text that can't be split into tapes gives an empty shelf, and not an earlier version's"
    with test_tabs {
  whole = shelf_text([entry(1), entry(2)])
  text = each<Text>(
    "",
    "null",
    "[]",
    `{}`,
    `{"tapes":null}`,
    `{"tapes":{"1":{"title":5}}}`,
    whole.replace("tapes", "tapez"),
    whole.replace(`]]}`, `]],"tapes":[]}`),
    whole.first_bytes(whole.size - 1),
    "{whole}]",
  )
  tab = open_with(:local, shelf_text([entry(3)]))
  tab.store(:unsent, "shelf", text)
  listen(300ms)
  expect tab.count(css(".shelf li")) == 0 and notices(tab) == [shelf_lost]
}

// The last text is readable, but has a field that this version would drop.
test "every text that a save lost something of is kept, and clearing leaves none" with test_tabs {
  set_time_limit(120s)
  tab = open_with(:local, shelf_text([entry(2), entry(3, harm: :misspelled(:said))]))
  tab.store(:local, "shelf.unread", entry(1))
  tab.store(:local, "shelf.replaced", entry(1))
  texts = [
    shelf_text([entry(1, harm: :misspelled(:marks)), entry(2)]),
    shelf_text([entry(2), entry(4, harm: :wrong_value(:beat, :too_big))]),
    shelf_text([entry(2).replace(`"title"`, `"stars":5,"title"`)]),
  ]
  for text in texts {
    tab.store(:unsent, "shelf", text)
    tab.reload()
    tab.click("Go on with take 3")
    answer_takes(tab, "c")
  }

  expect texts.all(text => all_stored(tab).has(text))
  tab.store(:unsent, "shelf", each<Text>(saved_text(tab), texts[1], "[{entry(1)}"))
  tab.set_storage_full(each(false, true))
  clear_shelf(tab)
  expect all_stored(tab).all(text => text == `{"tapes":[]}`) and not tab.is_visible(css(".alert"))
  tab.reload()
  expect not tab.is_visible("Your shelf") and notices(tab) == []
}

test "damage that only a save comes upon is told, until the next save" with test_tabs {
  tab = open_with(:unsent, shelf_text([entry(1), entry(2)]))
  tab.click("Go on with take 3")
  damaged = shelf_text([entry(1, harm: :replaced(:nothing)), entry(2), entry(3)])
  tab.store(:unsent, "shelf", damaged, is_heard: false)
  answer_takes(tab, "a")

  // A second answer to the take is refused, and so isn't a save.
  tab.press("1")
  expect shelved_sides(tab) == ["2 of 3 so far", "2 of 8 marked", "3 of 3 so far", "3 of 8 marked"]
  expect notices(tab) == [one_tape_lost] and all_stored(tab).has(damaged)
  answer_takes(tab, "c")
  expect notices(tab) == []
}

test "every tab is told, and goes on taping, until one of them saves a mark" with test_tabs {
  tab = open_with(:unsent, shelf_text([entry(1), entry(2)]))
  marking = open_game(address: "/?tape=2&side=b")
  marking.click("Go on with take 3")
  tab.store(:unsent, "shelf", shelf_text([entry(1, harm: :misspelled(:gap)), entry(2)]))
  listen(300ms)
  expect notices(tab) == [one_tape_lost] and notices(marking) == [one_tape_lost]
  confirm_at(marking, 20)
  listen(300ms)
  expect notices(tab) == [] and notices(marking) == []
  expect shelved_sides(tab) == ["2 of 2 so far", "3 of 8 marked"]
}

test "damage to the tape that's being taped stops its take, and is told" with test_tabs {
  tab = start_take(:b, 1)
  for beat in [5, 7] {
    confirm_at(tab, beat)
    tab.click("Next take")
  }

  listen(4s)
  expect tab.count(css(".on-air")) == 1 and Speaker.stop.calls.size == 0
  tab.store(:unsent, "shelf", saved_text(tab).replace(`"beat":7`, `"beat":33`))
  listen(300ms)
  expect Speaker.stop.calls.size == 1 and counter_digits(tab) == "--"
  expect tab.is_visible("Start taping") and notices(tab) == [one_tape_lost]
}

test "the notice outlasts an answer that couldn't be saved" with test_tabs {
  damaged = shelf_text([entry(1, harm: :misspelled(:gap)), entry(2)])
  tab = open_with(:unsent, damaged)
  tab.set_storage_full(true)
  tab.click("Go on with take 3")
  answer_takes(tab, "a")
  expect notices(tab).has(one_tape_lost) and saved_text(tab) == damaged
  tab.set_storage_full(false)
  answer_takes(tab, "c")
  expect notices(tab) == [] and all_stored(tab).has(damaged)
  tab.reload()
  expect shelved_sides(tab)[0].ends_with("of 4 so far")
}

test "a shelf that can't be read can be cleared" with test_tabs {
  tab = open_with(each(:local, :unsent), "[{entry(1)}")
  clear_shelf(tab)
  expect all_stored(tab).all(text => text == `{"tapes":[]}`) and notices(tab) == []
}

test "a bare address doesn't guess at a side that the damage hides" with test_tabs {
  whole = shelf_text([entry(1), entry(2)])
  tab = open_with(
    :unsent,
    each<Text>(
      whole.replace(`]]}`, `]],"answered_last":{"number":1,"side":"c"}}`),
      shelf_text([entry(1), entry(2), entry(3, harm: :misspelled(:title))]),
    ),
  )
  tab.visit("/")
  expect tab.is_visible("Start taping") and tab.count(css(".shelf li")) == 2
}

test "a shelf from before side B opens, and picks up the tape that was begun last" {
  answer = `{"cut":{"gap":{"leaves":6,"returns":12},"talk":3},"said":"back"}`
  tape = `{"title":"Old","answers":[` + answer + `]}`
  shelf = salvage(`{"tapes":[[9,` + tape + `],[4,` + tape + `]]}`).shelf
  expect shelf.tape(9).answers.size == 1 and shelf.tape(9).marks.is_empty()
  expect shelf.side_to_reopen() == TapeSide { number: 4, side: :a }
}

test "an undamaged shelf is read as it was saved" (shelf: Shelf) {
  newest = shelf.tapes.keys().last().map(number => TapeSide { number, side: :a })
  answered_last = shelf.answered_last else newest
  expect salvage(json.encode(shelf)) == Salvage { shelf: Shelf { ..shelf, answered_last } }
  expect salvage(json.encode(shelf)).shelf.tapes.keys() == shelf.tapes.keys()
}

test "a tape whose number has become another's doesn't take its place, whichever comes first" {
  stray = entry(1, harm: :number_of_tape_2)
  found = salvage(shelf_text(each([stray, entry(2)], [entry(2), stray])))
  expect found.shelf.tapes.values() == [whole_tape(2)] and found.loss == :tapes(1)
}

test "no one wrong byte in a tape costs another, unless the text can't be split" {
  (before, middle, after) = (entry(1), entry(2), entry(3))
  at = each(0..middle.size)
  damaged = middle[..at] + each("", "1", "3", "x", `"`, "]") + middle[at + 1..]
  found = salvage(shelf_text([before, damaged, after]))
  if found.loss == :whole_shelf {
    expect json.parse(damaged) fails _
    return
  }

  expect found.shelf.tapes.get(1) == whole_tape(1) and found.shelf.tapes.get(3) == whole_tape(3)
  expect found.loss is not none or found.shelf.tapes.values()[1].marks.size == 2
}
