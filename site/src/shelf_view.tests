import json
import test_tabs { BrowserTab, css, wait }
import ./listening {
  FakeSpeaker, answer_takes, clear_shelf, confirm_at, finish_tape, heading, listen, miss_first_take,
  open_game, start_take, step_mark_to, wait_for_return, wait_for_silence,
}
import ./shelf { Shelf }
import ./shelves { Played, answered, marked, marked_right, marks_for, shelf_with, store_shelf }
import ./speaker { Speaker }

with test_tabs, Speaker = FakeSpeaker {}

test "an unfinished tape is picked up where it was left" {
  miss_first_take().close()
  tab = open_game(address: "/")
  expect tab.address() == "/?tape=1" and tab.texts(css(".shelf small")) == ["0 of 1 so far"]
  tab.click("Go on with take 2")
  expect tab.is_visible("Take 2 of 10")
}

test "an address with no real tape in it gets one, which a reload keeps" {
  tab = open_game(address: each("/", "/?tape=0", "/?tape=100000", "/?tape=abba"))
  first = heading(tab)
  expect first.starts_with("First, learn") and not tab.is_visible("Your shelf")
  tab.reload()
  expect heading(tab) == first
}

test "a take that was answered in another tab can't be answered again" {
  slow = start_take(:a, 1)
  wait_for_return(slow)
  _ = miss_first_take()
  wait(1s)
  expect heading(slow) == "Not quite. It skipped ahead 3 beats."
}

test "tabs that answer at the same moment keep each tape's first answer" {
  tabs = [open_game(), open_game(address: "/?tape=2"), open_game()]
  for tab in tabs { tab.click("Start taping") }
  for tab in tabs { wait_for_return(tab) }
  tabs[0].press("3")
  tabs[1].press("2")
  tabs[2].press("1")
  wait(1s)
  for tab in tabs {
    tab.reload()
    expect tab.texts(css(".shelf small")) == ["1 of 1 so far", "0 of 1 so far"]
  }
}

test "the shelf is cleared only once that's confirmed, and other tabs start over too" {
  taping = miss_first_take()
  taping.click("Next take")
  tab = open_game()
  tab.click("Clear the shelf")
  tab.click("Cancel")
  expect tab.is_visible("Your shelf")
  clear_shelf(tab)
  wait(1s)
  expect not tab.is_visible("Your shelf") and taping.is_visible("Start taping")
}

test "changing the tape in the middle of a take silences it" {
  miss_first_take().close()
  tab = open_game(address: "/?tape=2")
  tab.click("Start taping")
  stops = Speaker.stop.calls.size
  tab.click(css(".shelf a", showing: "Side A"))
  expect heading(tab) == "First, learn “Velvet Parade”" and Speaker.stop.calls.size == stops + 1
}

test "a finished tape can be shared, left for a new one and opened again" {
  set_time_limit(120s)
  tab = open_game()
  finish_tape(tab, "acaabbaacb")
  tab.click("Copy a link to this tape")
  expect tab.copied() is some(link) and link.starts_with("http") and link.ends_with("/?tape=1")
  tab.click("Tape a new song")
  expect tab.is_visible("Start taping") and tab.address() != "/?tape=1"
  expect tab.texts(css(".shelf small")) == ["10 of 10"]
  tab.click(css(".shelf a", showing: "Side A"))
  expect heading(tab) == "The tune in your head keeps time"
}

test "finished tapes are read together" {
  tab = open_game()
  finished = [1, 2].map(number => answered(number, 10, head: :paced(80)))
  store_shelf(tab, finished + [3, 4].map(number => answered(number, 9, head: :paced(130))))
  expect tab.is_visible("Over 2 finished tapes, the tune in your head runs slow.")
}

test "finished B sides are pooled, apart from unfinished ones and from any A side" {
  var sides: List<Played> = [Played { ..marked_right(1, 8), title: "One" }]
  tab = open_game()
  store_shelf(tab, sides)
  expect tab.has_text(css(".shelf p"), "only a hint") and tab.count(css(".shelf p")) == 1

  // The drifts are 7, 7, 8, 8, 10, 11, 13 and 14.
  fast = marks_for([(14, 1), (15, 1), (12, 1), (13, 1), (20, 2), (18, 2), (16, 2), (14, 2)])
  sides.push(Played { number: 2, title: "Two", marks: fast })
  store_shelf(tab, sides)
  pooled = "Side B. Over 2 finished tapes, the tune in your head runs about 4% fast."
  expect tab.texts(css(".shelf p")) == [pooled]

  sides.push(Played { ..marked(3, List.filled(7, 5)), title: "Three" })
  for (number, title) in [(2, "Two"), (4, "Four")] {
    sides.push(Played { ..answered(number, 10, head: :paced(100)), title })
  }

  store_shelf(tab, sides)
  expect tab.texts(css(".shelf p"))
    == ["Side A. Over 2 finished tapes, the tune in your head keeps time.", pooled]
  expect tab.texts(css(".shelf a")) == [
    "One, Tape 1, Side A Not begun",
    "One, Tape 1, Side B Keeps time",
    "Two, Tape 2, Side A 10 of 10",
    "Two, Tape 2, Side B About 9% fast",
    "Three, Tape 3, Side A Not begun",
    "Three, Tape 3, Side B 7 of 8 marked",
    "Four, Tape 4, Side A 10 of 10",
    "Four, Tape 4, Side B Not begun",
  ]
  tab.click("Three, Tape 3, Side B 7 of 8 marked")
  expect tab.address() == "/?tape=3&side=b" and tab.is_visible("Go on with take 8")
  expect tab.texts(css(".shelf [aria-current] small")) == ["7 of 8 marked"]
}

fn link_names(tab: BrowserTab) -> List<Text> {
  List.filled_by(tab.count(css(".shelf a")), i => {
    tab.name_of(css(".shelf li:nth-child({i / 2 + 1}) a:nth-of-type({i % 2 + 1})"))
  })
}

// This runs in Chromium.
test "tapes with one title are told apart by their numbers, which fit a small phone" {
  set_time_limit(120s)
  tab = open_game()
  for number in [4, 12, 14, 99_999] {
    tab.visit("/?tape={number}")
    tab.click("Start taping")
    answer_takes(tab, "c")
  }

  expect tab.texts(css(".shelf .title"))[..3] == List.filled(3, "Cherry Heartbeat")
  expect tab.texts(css(".shelf .tape-label")) == ["Tape 4", "Tape 12", "Tape 14", "Tape 99999"]
  expect Set.of(link_names(tab)).size == 8
  tab.resize(320, 700)
  expect not tab.overflows_horizontally(css("html, .shelf li, .shelf li > *"))
}

test "on any shelf, each tape shows its number, and each link's name has it" (saved: Shelf) {
  tab = open_game()
  tab.store(:unsent, "shelf", json.encode(saved))
  listen(300ms)
  names = link_names(tab)
  expect names.size == 2 * saved.tapes.size and Set.of(names).size == names.size
  for i, number in saved.tapes.keys() {
    expect names[2 * i].contains("Tape {number}, Side A")
    expect names[2 * i + 1].contains("Tape {number}, Side B")
    expect tab.texts(css(".shelf .tape-label"))[i] == "Tape {number}"
  }
}

test "whatever the game saves is in the one area that outlasts a crash" {
  tab = miss_first_take()
  tab.visit("/?tape=2")
  tab.click("Start taping")
  answer_takes(tab, "c")
  expect tab.stored_keys(each(:local, :session)) == [] and tab.stored_keys(:unsent).size > 0
}

test "a shelf from an earlier version is kept and added to, and clearing erases it too" {
  tab = open_game()
  answer = `{"cut":{"gap":{"leaves":6,"returns":12},"talk":3},"said":"back"}`
  tab.store(:local, "shelf", `{"tapes":[[1,{"title":"Velvet Parade","answers":[` + answer + `]}]]}`)
  tab.visit("/")
  tab.click("Go on with take 2")
  answer_takes(tab, "c")
  tab.reload()
  expect tab.texts(css(".shelf small")) == ["1 of 2 so far"]
  clear_shelf(tab)
  tab.reload()
  expect not tab.is_visible("Your shelf") and tab.stored(:local, "shelf") == `{"tapes":[]}`
}

test "clearing the shelf silences a take in another tab" {
  taping = miss_first_take()
  taping.click("Next take")
  listen(3s)
  expect taping.count(css(".on-air")) == 1
  tab = open_game()
  clear_shelf(tab)
  listen(300ms)
  expect taping.count(css(".on-air")) == 0 and Speaker.stop.calls.size == 1
}

// A tab that was asleep may not hear of a clearing until some takes have been answered again.
test "whatever a tab is doing, it stops taping for good once any of its answers are erased" {
  set_time_limit(120s)
  (given, left) = each((1, 0), (3, 0), (3, 1), (3, 2))
  tab = start_take(:a, given)
  answer_takes(tab, "b")
  if each(none, some("Next take"), some("Hear what he covered"), some("Play the song"))
      is some(button) {
    tab.click(button)
  }

  is_playing = css(`.key.record[y="55"]`)
  expect tab.count(is_playing) == 1
  for count in [left, given] {
    store_shelf(tab, [answered(1, count)])
    expect heading(tab) == "First, learn “Velvet Parade”"
    expect tab.count(is_playing) == 0 and Speaker.stop.calls.size == 1
  }
}

test "of two tabs that are marking one take, only the first to confirm counts" {
  tabs = [open_game(address: "/?tape=1&side=b"), open_game(address: "/?tape=1&side=b")]
  for tab in tabs { tab.click("Start taping") }
  for i, tab in tabs {
    wait_for_silence(tab)
    step_mark_to(tab, 5 + i)
  }

  tabs[0].click("Confirm")
  listen(300ms)
  plays = Speaker.play.calls.size
  tabs[1].press("right")
  expect tabs.all(tab => heading(tab) == "Your mark was 16 beats behind.")
  expect not tabs[1].is_visible("Confirm") and Speaker.play.calls.size == plays
}

test "a tab that has missed another's mark or clearing can't confirm over it" {
  (marks, shown, comebacks) =
    each((2, "Yes! Your mark was right on the beat.", 1), (0, "First, learn “Velvet Parade”", 0))
  tab = start_take(:b, 2)
  wait_for_silence(tab)
  step_mark_to(tab, 7)
  other = shelf_with([marked_right(1, marks)])
  tab.store(:unsent, "shelf", json.encode(other), is_heard: false)
  plays = Speaker.play.calls.size
  tab.click("Confirm")
  expect json.decode<Shelf>(tab.stored(:unsent, "shelf") else "") == other
  expect heading(tab) == shown and Speaker.play.calls.size == plays + comebacks
}

test "clearing erases both sides, and stops side B's take in another tab, even its first" {
  tab = miss_first_take()
  taping = start_take(:b, 1)
  if each(false, true) {
    confirm_at(taping, 5)
    taping.click("Next take")
  }

  listen(4s)
  expect taping.count(css(".on-air")) == 1
  clear_shelf(tab)
  listen(300ms)
  expect taping.is_visible("Start taping") and taping.count(css(`.key.record[y="55"]`)) == 0
  expect tab.stored(:unsent, "shelf") == `{"tapes":[]}`
}
