// Helpers for page tests.
import test_tabs { BrowserTab, css, open_tab, wait }
import ./band
import ./composer { compose }
import ./shelves { answered, marked_right, store_shelf }
import ./speaker { Speaker }
import ./tape { Side }

// This speaker keeps time by the test's clock.
pub data FakeSpeaker { works: Bool = true, started: Moment = Moment.epoch() }

pub FakeSpeaker is Speaker {
  fn play(edit self, _samples: [F32]) -> Bool {
    @started = Clock.now()
    @works
  }

  fn stop(self) {}

  fn seconds_played(self) -> F64 { F64((Clock.now() - @started).ms()) / 1000.0 }
}

// Tape 1 is "Velvet Parade". At 110 beats a minute, a beat of it has this many samples.
pub const one_beat = 17_454

pub fn open_game(address: Str = "/?tape=1") -> BrowserTab {
  tab = open_tab(address)
  tab.set_frame_rate(4)
  tab
}

pub fn heading(tab: BrowserTab) -> Text { tab.texts(css(".inlay h2")).join(" ") }

// A fake's clock can stand still until the end of a wait, so this lets time pass in short steps.
pub fn listen(time: Duration) {
  for _ in 0..time.ms() / 100 { wait(100ms) }
}

fn wait_until_enabled(tab: BrowserTab, button: Str) {
  for _ in 0..20 {
    if tab.is_enabled(button) { return }
    wait(1s)
  }

  expect tab.is_enabled(button)
}

pub fn wait_for_return(tab: BrowserTab) { wait_until_enabled(tab, "Carried on") }

// Answers a take for each letter, which is b for back, c for carried on or a for ahead.
pub fn answer_takes(tab: BrowserTab, letters: Str) {
  for letter in letters.chars {
    if tab.is_visible("Next take") { tab.click("Next take") }
    wait_for_return(tab)
    tab.click(match letter {
      'b' => "Slipped back"
      'c' => "Carried on"
      else => "Skipped ahead"
    })
  }
}

pub fn finish_tape(tab: BrowserTab, letters: Str) {
  tab.click("Start taping")
  answer_takes(tab, letters)
  tab.click("See how your head runs")
}

// Starts a take of tape 1. The earlier ones were called slips back on side A, or marked right on B.
// In side A's first, the song leaves at beat 6, he talks for 3 beats, and it returns at beat 12.
pub fn start_take(side: Side, number: Int) -> BrowserTab {
  tab = open_game(address: if side == :a { "/?tape=1" } else { "/?tape=1&side=b" })
  if number == 1 {
    tab.click("Start taping")
  } else {
    store_shelf(tab, [
      if side == :a { answered(1, number - 1) } else { marked_right(1, number - 1) },
    ])
    tab.click("Go on with take {number}")
  }

  tab
}

pub fn miss_first_take() -> BrowserTab {
  tab = start_take(:a, 1)
  answer_takes(tab, "c")
  tab
}

pub fn wait_for_silence(tab: BrowserTab) { wait_until_enabled(tab, "A beat later") }

pub fn step_mark_to(tab: BrowserTab, beat: Int) {
  if marked_beat(tab) is none { tab.press("right") }
  steps = beat - (marked_beat(tab) else panic("a step makes a mark"))
  for _ in 0..steps.abs() {
    tab.press(if steps < 0 { "left" } else { "right" })
  }
}

pub fn confirm_at(tab: BrowserTab, beat: Int) {
  wait_for_silence(tab)
  step_mark_to(tab, beat)
  tab.click("Confirm")
}

pub fn marked_beat(tab: BrowserTab) -> Int? {
  if tab.count(css("line.mark")) == 0 { return none }
  (try tab.attribute(css("line.mark"), "x1")).to_int()
}

pub fn counter_digits(tab: BrowserTab) -> Text { tab.texts(css(".digits")).join(" ") }

pub fn clear_shelf(tab: BrowserTab) {
  tab.click("Clear the shelf")
  tab.click("Erase them")
}

// Whether these beats of tape 1's song are sounding in their own places, over a quiet announcer.
pub fn is_uncovered(heard: [F32], from: Int, to: Int) -> Bool {
  song = band.perform(compose(1))
  rest = List.filled_by((to - from) * one_beat, i => {
    (heard[from * one_beat + i] - 0.85 * song[from * one_beat + i]).abs()
  })

  rest.all(sample => sample < 0.1) and rest.any(sample => sample > 0.05)
}
