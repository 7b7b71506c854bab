import test_tabs { css }
import ./listening { FakeSpeaker, finish_tape, heading, open_game }
import ./speaker { Speaker }

with test_tabs, Speaker = FakeSpeaker {}

// Tape 1's jumps are +3, 0, +2, +2, -2, -2, +2, +2, 0 and -2 beats. These answers, and the meters
// that follow from them, were worked out by hand.
test "a player who gains a fifth on the long takes is told so" {
  set_time_limit(120s)
  tab = open_game()
  finish_tape(tab, "acccbbcbbb")
  expect heading(tab) == "The tune in your head runs fast"
  expect tab.texts(css(".score")) == ["5 of 10 right"]
  expect tab.texts(css(".habit"))
    == ["Keeps time", "Runs 20% fast", "Runs 10% slow", "Jumps to a phrase"]
  expect tab.texts(css(".matches")) == ["3 of 8", "8 of 8", "0 of 8", "6 of 8"]
  expect tab.count(css(".lit")) == 17 and tab.count(css(".chosen .lit")) == 8
  expect tab.count(css("tbody tr")) == 10 and tab.count(css("tbody .wrong")) == 5
  expect tab.texts(css("tbody tr:nth-child(4) > *"))
    == ["Take 4", "10 beats", "Skipped ahead 2 beats", "Carried on", "Wrong", ""]
  expect tab.texts(css("tbody .right")) == List.filled(5, "Right")
}

test "each other kind of player gets their own verdict" {
  set_time_limit(120s)
  (letters, verdict) = each(
    ("acaabbaacb", "keeps time"),
    ("acaaccaaac", "runs slow"),
    ("accacbcbcb", "jumps to the start of a phrase"),
    ("bbbbaabccc", "is hard to pin down"),
  )
  tab = open_game()
  finish_tape(tab, letters)
  expect heading(tab) == "The tune in your head {verdict}"
}

// On tape 1 this head is at beat 8, 8, 8, 8, 24, 24, 16, 16, 24 and 24 when the song returns, and a
// slow head gives all but one of the same answers. On tape 2 it's at beat 16, 8, 24, 16, 16, 16,
// 16, 24, 24 and 24.
test "a player whose head starts the phrase again is told that it jumps, if the tape can tell" {
  set_time_limit(120s)
  (number, letters, verdict) = each(
    (1, "aaaacaaaca", "is hard to pin down"),
    (2, "aacacaaaca", "jumps to the start of a phrase"),
  )
  tab = open_game(address: "/?tape={number}")
  finish_tape(tab, letters)
  expect heading(tab) == "The tune in your head {verdict}"
  expect tab.texts(css(".matches"))[3] == "8 of 8"
}
