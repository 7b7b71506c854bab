import test_tabs { BrowserTab, css, wait }
import ./listening {
  FakeSpeaker, answer_takes, confirm_at, counter_digits, listen, open_game, start_take,
  step_mark_to,
}
import ./shelves { answered, marked, store_shelf }
import ./speaker { Speaker }

with test_tabs, Speaker = FakeSpeaker {}

// Each reading that the counter shows in this time. A beat of tape 1 lasts 545 ms.
fn readings(tab: BrowserTab, time: Duration) -> List<Text> {
  var seen: List<Text> = [counter_digits(tab)]
  for _ in 0..time.ms() / 200 {
    listen(200ms)
    digits = counter_digits(tab)
    if seen.last() != digits { seen.push(digits) }
  }

  seen
}

fn counting(first: Int, last: Int) -> List<Text> {
  List.filled_by(last - first + 1, i => (first + i).zero_pad(2))
}

test "the counter follows the song, and stays at its end" {
  tab = open_game()
  tab.set_frame_rate(20)
  expect counter_digits(tab) == "--"
  tab.click("Play the song")
  for (pause, digits) in [(500ms, "00"), (4700ms, "09"), (12_200ms, "31"), (200ms, "32")] {
    listen(pause)
    expect counter_digits(tab) == digits
  }

  wait(1m)
  expect counter_digits(tab) == "32"
}

test "the counter follows a phrase, and shows dashes after a flip, a stop or a change of tape" {
  tab = open_game()
  tab.click("Phrase 3")
  expect readings(tab, 6s) == counting(16, 24)
  tab.click("Flip the tape")
  expect counter_digits(tab) == "--"
  tab.click("Play the song")
  expect readings(tab, 2s) == counting(0, 3)
  tab.click("Stop the song")
  expect readings(tab, 1s) == ["--"]
  tab.click("Phrase 4")
  expect readings(tab, 6s) == counting(24, 32)
  tab.click("Try another song")
  expect counter_digits(tab) == "--"
}

// In this take the song leaves at beat 6, he talks for 3 beats, and it returns at beat 12.
test "the counter follows a take until he cuts in, and has no reading until the answer" {
  tab = start_take(:a, 1)
  expect readings(tab, 10s) == counting(0, 5) + ["--"]
  expect tab.is_visible("Tape counter: no reading")
  tab.click("Carried on")
  expect counter_digits(tab) == "18"

  // In the next take, the earlier answer doesn't count.
  tab.click("Next take")
  expect readings(tab, 14s).last() == "--" and tab.is_enabled("Carried on")
}

test "an early answer lets the counter follow the rest of the take" {
  tab = start_take(:a, 1)
  listen(5300ms)
  tab.click("Skipped ahead")
  expect readings(tab, 4s) == counting(12, 18)
}

test "another tab's answer doesn't set the counter going while he talks" {
  tab = start_take(:a, 1)
  store_shelf(tab, [answered(1, 1)])
  expect readings(tab, 10s) == counting(0, 5) + ["--"] + counting(12, 18)
}

test "the counter jumps with the song in an uncovered replay" {
  tab = start_take(:a, 1)
  answer_takes(tab, "a")
  tab.click("Hear what he covered")
  expect readings(tab, 10s) == counting(0, 8) + counting(12, 18)
}

test "the counter follows a take that's heard again from either report" {
  tab = open_game()
  store_shelf(tab, [answered(1, 10)])
  tab.click("Hear take 5")
  expect readings(tab, 19s) == counting(0, 25) + counting(24, 30)
  tab.click("Hear take 10")
  tab.click("Stop take 10")
  expect counter_digits(tab) == "--"
  tab.click("Flip the tape")
  store_shelf(tab, [marked(1, List.filled(8, 1))])
  tab.click("Hear take 4")
  expect readings(tab, 19s) == counting(0, 32)
}

// The last take's music comes back at beat 26.
test "the report keeps the counter's last reading, unless opening it stopped the sound" {
  (pause, digits) = each((0s, "--"), (5s, "32"))
  tab = start_take(:a, 10)
  answer_takes(tab, "b")
  listen(pause)
  tab.click("See how your head runs")
  expect counter_digits(tab) == digits
  tab.click("Flip the tape")
  expect counter_digits(tab) == "--"
}

// The last take's song comes back at beat 17.
test "side B's report keeps the counter where the comeback ended, unless it cut that short" {
  (pause, digits) = each((1s, "--"), (4s, "23"))
  tab = start_take(:b, 8)
  confirm_at(tab, 6)
  listen(pause)
  tab.click("See how your head runs")
  expect counter_digits(tab) == digits
}

test "the reading that a report kept outlasts another tab's clearing, but not the next sound" {
  tab = start_take(:a, 10)
  answer_takes(tab, "b")
  listen(5s)
  tab.click("See how your head runs")
  store_shelf(tab, [])
  expect counter_digits(tab) == "32" and tab.texts(css(".controls .primary")) == ["Start taping"]
  tab.click("Phrase 1")
  expect readings(tab, 1s) == counting(0, 1)
  tab.click("Stop the song")
  expect counter_digits(tab) == "--"
}

// In this take he cuts in at beat 4, and the song is due at 21.
test "on side B the counter has no reading until there's a mark, then follows it and the comeback" {
  set_time_limit(120s)
  tab = start_take(:b, 1)
  expect readings(tab, 14s) == counting(0, 3) + ["--"] and tab.is_enabled("A beat later")
  step_mark_to(tab, 14)
  expect readings(tab, 2s) == ["14", "15", "14"]
  step_mark_to(tab, 31)
  expect readings(tab, 2s) == ["31"]
  step_mark_to(tab, 32)
  expect readings(tab, 2s) == ["32"]
  step_mark_to(tab, 19)
  tab.click("Confirm")
  expect readings(tab, 5s) == counting(21, 27)
}

test "with no sound, the counter has no reading" with Speaker = FakeSpeaker { works: false } {
  tab = open_game()
  tab.click("Phrase 2")
  expect readings(tab, 1s) == ["--"]
}
