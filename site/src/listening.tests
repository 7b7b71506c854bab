// Helpers for page tests.
import json
import test_tabs { BrowserTab, css, open_tab, wait }
import ./drift { Mark }
import ./reading { Answer }
import ./shelf { Shelf }
import ./speaker { Speaker }
import ./tape { Tape }

// This speaker keeps time by the test's clock.
pub data FakeSpeaker { works: Bool = true, started: Moment = Moment.epoch() }

pub FakeSpeaker is Speaker {
  fn play(edit self, _samples: [F32]) -> Bool {
    @started = Clock.now()
    @works
  }

  fn stop(self) {}

  fn seconds_played(self) -> F64 { F64((Clock.now() - @started).ms()) / 1000.0 }
}

// Tape 1 is "Velvet Parade", at 110 beats a minute.
pub fn open_game(address: Str = "/?tape=1") -> BrowserTab {
  tab = open_tab(address)
  tab.set_frame_rate(4)
  tab
}

pub fn heading(tab: BrowserTab) -> Text { tab.texts(css(".inlay h2")).join(" ") }

// A fake's clock can stand still until the end of a wait, so this lets time pass in short steps.
pub fn listen(time: Duration) {
  for _ in 0..time.ms() / 100 { wait(100ms) }
}

fn wait_until_enabled(tab: BrowserTab, button: Str) {
  for _ in 0..20 {
    if tab.is_enabled(button) { return }
    wait(1s)
  }

  expect tab.is_enabled(button)
}

pub fn wait_for_return(tab: BrowserTab) { wait_until_enabled(tab, "Carried on") }

// Answers a take for each letter, which is b for back, c for carried on or a for ahead.
pub fn answer_takes(tab: BrowserTab, letters: Str) {
  for letter in letters.chars {
    if tab.is_visible("Next take") { tab.click("Next take") }
    wait_for_return(tab)
    tab.click(match letter {
      'b' => "Slipped back"
      'c' => "Carried on"
      else => "Skipped ahead"
    })
  }
}

pub fn finish_tape(tab: BrowserTab, letters: Str) {
  tab.click("Start taping")
  answer_takes(tab, letters)
  tab.click("See how your head runs")
}

// Saves a shelf on which tape 1's first takes were all called slips back, as another tab would.
pub fn store_answers(tab: BrowserTab, count: Size) {
  var saved = Shelf {}
  for i, cut in Tape(1).cuts[..count] { saved.record(1, "Tape 1", i, Answer { cut, said: :back }) }
  store_shelf(tab, saved)
}

// The same for marks on its side B, each of which is this many beats ahead.
pub fn store_marks(tab: BrowserTab, ahead: [Int]) {
  var saved = Shelf {}
  for i, gap in Tape(1).b_gaps[..ahead.size] {
    saved.record_mark(1, "Tape 1", i, Mark { gap, beat: gap.returns + ahead[i] })
  }

  store_shelf(tab, saved)
}

pub fn store_shelf(tab: BrowserTab, saved: Shelf) {
  tab.store(:unsent, "shelf", json.encode(saved))
  listen(300ms)
}

// Starts a take of tape 1's side B, after right marks on the earlier ones.
pub fn start_b_take(number: Int) -> BrowserTab {
  tab = open_game(address: "/?tape=1&side=b")
  store_marks(tab, List.filled(number - 1, 0))
  tab.click(if number == 1 { "Start taping" } else { "Go on with take {number}" })
  tab
}

pub fn wait_for_silence(tab: BrowserTab) { wait_until_enabled(tab, "A beat later") }

pub fn step_mark_to(tab: BrowserTab, beat: Int) {
  if marked_beat(tab) is none { tab.press("right") }
  steps = beat - (marked_beat(tab) else panic("a step makes a mark"))
  for _ in 0..steps.abs() {
    tab.press(if steps < 0 { "left" } else { "right" })
  }
}

pub fn confirm_at(tab: BrowserTab, beat: Int) {
  wait_for_silence(tab)
  step_mark_to(tab, beat)
  tab.click("Confirm")
}

pub fn marked_beat(tab: BrowserTab) -> Int? {
  if tab.count(css("line.mark")) == 0 { return none }
  (try tab.attribute(css("line.mark"), "x1")).to_int()
}

pub fn counter_digits(tab: BrowserTab) -> Text { tab.texts(css(".digits")).join(" ") }
