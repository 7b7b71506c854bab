import test_tabs { css }
import ./band
import ./composer { compose }
import ./listening { FakeSpeaker, confirm_at, finish_tape, heading, open_game }
import ./shelves { marked, store_shelf }
import ./speaker { Speaker }

with test_tabs, Speaker = FakeSpeaker {}

// Tape 1's jumps are +3, 0, +2, +2, -2, -2, +2, +2, 0 and -2 beats. These answers, and the meters
// that follow from them, were worked out by hand.
test "a player who gains a fifth on the long takes is told so" {
  set_time_limit(120s)
  tab = open_game()
  finish_tape(tab, "acccbbcbbb")
  expect heading(tab) == "The tune in your head runs fast"
  expect tab.texts(css(".score")) == ["5 of 10 right"]
  expect tab.texts(css(".habit"))
    == ["Keeps time", "Runs 20% fast", "Runs 10% slow", "Jumps to a phrase"]
  expect tab.texts(css(".matches")) == ["3 of 8", "8 of 8", "0 of 8", "6 of 8"]
  expect tab.count(css(".lit")) == 17 and tab.count(css(".chosen .lit")) == 8
  expect tab.count(css("tbody tr")) == 10 and tab.count(css("tbody .wrong")) == 5
  expect tab.texts(css("tbody tr:nth-child(4) > *"))
    == ["Take 4", "10 beats", "Skipped ahead 2 beats", "Carried on", "Wrong", ""]
  expect tab.texts(css("tbody .right")) == List.filled(5, "Right")
}

test "on side A, a steady, slow, jumping or erratic player gets their own verdict" {
  set_time_limit(120s)
  (letters, verdict) = each(
    ("acaabbaacb", "keeps time"),
    ("acaaccaaac", "runs slow"),
    ("accacbcbcb", "jumps to the start of a phrase"),
    ("bbbbaabccc", "is hard to pin down"),
  )
  tab = open_game()
  finish_tape(tab, letters)
  expect heading(tab) == "The tune in your head {verdict}"
}

// On tape 1 this head is at beat 8, 8, 8, 8, 24, 24, 16, 16, 24 and 24 when the song returns, and a
// slow head gives all but one of the same answers. On tape 2 it's at beat 16, 8, 24, 16, 16, 16,
// 16, 24, 24 and 24.
test "a player whose head starts the phrase again is told that it jumps, if the tape can tell" {
  set_time_limit(120s)
  (number, letters, verdict) = each(
    (1, "aaaacaaaca", "is hard to pin down"),
    (2, "aacacaaaca", "jumps to the start of a phrase"),
  )
  tab = open_game(address: "/?tape={number}")
  finish_tape(tab, letters)
  expect heading(tab) == "The tune in your head {verdict}"
  expect tab.texts(css(".matches"))[3] == "8 of 8"
}

// This is also where the page's JavaScript is seen to deal the side that the native tests do.
test "a link plays side B's eight takes in any browser, and the marks are read" {
  set_time_limit(120s)
  tab = open_game(address: "/?tape=99999&side=b")
  tab.click("Start taping")
  (song, beat) = (band.perform(compose(99_999)), 16_134)
  for (leaves, due) in [(4, 24), (6, 21), (5, 18), (6, 18), (5, 20), (6, 24), (8, 20), (6, 20)] {
    if tab.is_visible("Next take") { tab.click("Next take") }
    heard = Speaker.play.calls.last()?.args.samples else []
    expect heard.size == due * beat and heard[..leaves * beat] == song[..leaves * beat]
    for half_second in heard[leaves * beat..].reversed().chunks(16_000) {
      expect half_second.size < 16_000 or half_second.any(sample => sample.abs() > 0.2)
    }

    confirm_at(tab, leaves + 1)
    expect Speaker.play.calls.last()?.args.samples == song[due * beat..(due + 6) * beat]
  }

  // The drifts are -95, -93, -92, -92, -93, -94, -92 and -93.
  tab.click("See how your head runs")
  expect heading(tab) == "The tune in your head runs about 93% slow"
  tab.click("Copy a link to this tape")
  expect tab.copied() is some(link) and link.ends_with("/?tape=99999&side=b")
  tab.click("Tape a new song")
  expect tab.address().ends_with("&side=b") and tab.is_visible("Start taping")
}

// On tape 1 he talks for 17, 15, 19, 20, 12, 16, 13 and 12 beats, and the song is due at beat 21,
// 21, 24, 26, 16, 21, 21 and 17.
test "side B's report pictures the drifts around zero, and shows which were dropped" {
  tab = open_game(address: "/?tape=1&side=b")
  store_shelf(tab, [marked(1, [1, 1, 0, -5, 1, 1, 1, 2])])
  expect heading(tab) == "The tune in your head runs about 7% fast"
  expect tab.texts(css(".score")) == ["1 of 8 right on the beat"]
  expect tab.texts(css(".drift > :first-child")) == [4, 3, 1, 6, 2, 5, 7, 8].map(n => "Take {n}")
  expect tab.texts(css(".amount"))
    == ["-25% dropped", "0% dropped", "+6%", "+6%", "+7%", "+8%", "+8% dropped", "+17% dropped"]
  expect tab.count(css(".dropped")) == 4
  for (row, place) in [(3, "0%"), (4, "50%"), (5, "62%"), (10, "84%")] {
    expect tab.attribute(css(".drift:nth-child({row}) circle"), "cx") == place
  }
}

test "on side B, a steady, slow, jumping or erratic player gets their own verdict" {
  (ahead, verdict) = each(
    ([0, 0, 0, 0, 0, 0, 0, 0], "keeps time"),
    ([-1, -1, -1, -1, -1, -1, -1, -1], "runs about 7% slow"),
    ([3, -5, 0, 6, 0, 3, 1, 1], "jumps to the start of a phrase"),
    ([3, -5, 0, 5, 0, 3, 1, 1], "is hard to pin down"),
    ([2, -2, 2, -2, 2, -2, 2, -2], "is hard to pin down"),
  )
  tab = open_game(address: "/?tape=1&side=b")
  store_shelf(tab, [marked(1, ahead)])
  expect heading(tab) == "The tune in your head {verdict}"
}

test "a finished tape can be shared, left for a new one and opened again" {
  set_time_limit(120s)
  tab = open_game()
  finish_tape(tab, "acaabbaacb")
  tab.click("Copy a link to this tape")
  expect tab.copied() is some(link) and link.starts_with("http") and link.ends_with("/?tape=1")
  tab.click("Tape a new song")
  expect tab.is_visible("Start taping") and tab.address() != "/?tape=1"
  expect tab.texts(css(".shelf small")) == ["10 of 10"]
  tab.click(css(".shelf a", showing: "Side A"))
  expect heading(tab) == "The tune in your head keeps time"
}

// The song is due at beat 21, 21, 24, 26, 16, 21, 21 and 17, so the first marks are at 20, 20, 23,
// 25, 15, 20, 20 and 16.
test "side B's verdict is on the shelf, and its report gives advice to match" {
  (ahead, verdict, advice) = each(
    ([-1, -1, -1, -1, -1, -1, -1, -1], "About 7% slow", "The song gets there before you do."),
    ([3, -5, 0, 6, 0, 3, 1, 1], "Jumps to a phrase", "A new phrase feels right to you"),
    ([2, -2, 2, -2, 2, -2, 2, -2], "Hard to pin down", "No one habit explains these answers."),
  )
  tab = open_game(address: "/?tape=1&side=b")
  store_shelf(tab, [marked(1, ahead)])
  expect tab.texts(css(".shelf small")) == [verdict]
  expect tab.texts(css(".summary h2 + p"))[0].starts_with(advice)
}
