import json
import test_tabs { css, wait }
import ./listening {
  FakeSpeaker, answer_takes, clear_shelf, confirm_at, heading, listen, miss_first_take, open_game,
  start_take, step_mark_to, wait_for_return, wait_for_silence,
}
import ./shelf { Shelf }
import ./shelves { answered, marked_right, shelf_with, store_shelf }
import ./speaker { Speaker }

with test_tabs, Speaker = FakeSpeaker {}

test "a take that was answered in another tab can't be answered again" {
  slow = start_take(:a, 1)
  wait_for_return(slow)
  _ = miss_first_take()
  wait(1s)
  expect heading(slow) == "Not quite. It skipped ahead 3 beats."
}

test "tabs that answer at the same moment keep each tape's first answer" {
  tabs = [open_game(), open_game(address: "/?tape=2"), open_game()]
  for tab in tabs { tab.click("Start taping") }
  for tab in tabs { wait_for_return(tab) }
  tabs[0].press("3")
  tabs[1].press("2")
  tabs[2].press("1")
  wait(1s)
  for tab in tabs {
    tab.reload()
    expect tab.texts(css(".shelf small")) == ["1 of 1 so far", "0 of 1 so far"]
  }
}

test "of two tabs that are marking one take, only the first to confirm counts" {
  tabs = [open_game(address: "/?tape=1&side=b"), open_game(address: "/?tape=1&side=b")]
  for tab in tabs { tab.click("Start taping") }
  for i, tab in tabs {
    wait_for_silence(tab)
    step_mark_to(tab, 5 + i)
  }

  tabs[0].click("Confirm")
  listen(300ms)
  plays = Speaker.play.calls.size
  tabs[1].press("right")
  expect tabs.all(tab => heading(tab) == "Your mark was 16 beats behind.")
  expect not tabs[1].is_visible("Confirm") and Speaker.play.calls.size == plays
}

test "a tab that has missed another's mark or clearing can't confirm over it" {
  (marks, shown, comebacks) =
    each((2, "Yes! Your mark was right on the beat.", 1), (0, "First, learn “Velvet Parade”", 0))
  tab = start_take(:b, 2)
  wait_for_silence(tab)
  step_mark_to(tab, 7)
  other = shelf_with([marked_right(1, marks)])
  tab.store(:unsent, "shelf", json.encode(other), is_heard: false)
  plays = Speaker.play.calls.size
  tab.click("Confirm")
  expect json.decode<Shelf>(tab.stored(:unsent, "shelf") else "") == other
  expect heading(tab) == shown and Speaker.play.calls.size == plays + comebacks
}

test "the shelf is cleared only once that's confirmed, and other tabs start over too" {
  taping = miss_first_take()
  taping.click("Next take")
  tab = open_game()
  tab.click("Clear the shelf")
  tab.click("Cancel")
  expect tab.is_visible("Your shelf")
  clear_shelf(tab)
  wait(1s)
  expect not tab.is_visible("Your shelf") and taping.is_visible("Start taping")
}

test "clearing the shelf silences a take in another tab" {
  taping = miss_first_take()
  taping.click("Next take")
  listen(3s)
  expect taping.count(css(".on-air")) == 1
  tab = open_game()
  clear_shelf(tab)
  listen(300ms)
  expect taping.count(css(".on-air")) == 0 and Speaker.stop.calls.size == 1
}

test "clearing erases both sides, and stops side B's take in another tab, even its first" {
  tab = miss_first_take()
  taping = start_take(:b, 1)
  if each(false, true) {
    confirm_at(taping, 5)
    taping.click("Next take")
  }

  listen(4s)
  expect taping.count(css(".on-air")) == 1
  clear_shelf(tab)
  listen(300ms)
  expect taping.is_visible("Start taping") and taping.count(css(`.key.record[y="55"]`)) == 0
  expect tab.stored(:unsent, "shelf") == `{"tapes":[]}`
}

// A tab that was asleep may not hear of a clearing until some takes have been answered again.
test "whatever a tab is doing, it stops taping for good once any of its answers are erased" {
  set_time_limit(120s)
  (given, left) = each((1, 0), (3, 0), (3, 1), (3, 2))
  tab = start_take(:a, given)
  answer_takes(tab, "b")
  if each(none, some("Next take"), some("Hear what he covered"), some("Play the song"))
      is some(button) {
    tab.click(button)
  }

  is_playing = css(`.key.record[y="55"]`)
  expect tab.count(is_playing) == 1
  for count in [left, given] {
    store_shelf(tab, [answered(1, count)])
    expect heading(tab) == "First, learn “Velvet Parade”"
    expect tab.count(is_playing) == 0 and Speaker.stop.calls.size == 1
  }
}

test "a take that's being heard again stops if its answer is erased" {
  tab = open_game()
  store_shelf(tab, [answered(1, 10)])
  tab.click("Hear take 10")
  store_shelf(tab, [])
  expect heading(tab) == "First, learn “Velvet Parade”" and Speaker.stop.calls.size == 1
}
