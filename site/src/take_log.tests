import test_tabs { BrowserTab, css }
import ./band
import ./composer { compose }
import ./listening { FakeSpeaker, heading, listen, open_game, store_answers }
import ./speaker { Speaker }

with test_tabs, Speaker = FakeSpeaker {}

fn side_a_report() -> BrowserTab {
  tab = open_game()
  store_answers(tab, 10)
  tab
}

// Whether these beats of the song are sounding in their own places, over a quiet announcer.
fn is_uncovered(heard: [F32], from: Int, to: Int) -> Bool {
  song = band.perform(compose(1))
  rest = List.filled_by((to - from) * 17_454, i => {
    (heard[from * 17_454 + i] - 0.85 * song[from * 17_454 + i]).abs()
  })

  rest.all(sample => sample < 0.1) and rest.any(sample => sample > 0.05)
}

// In take 4 the song leaves at beat 5, he talks for 10 beats, and it returns at beat 17.
test "a take can be heard again uncovered, and stopped, which changes no answer" {
  tab = side_a_report()
  (saved, report) = (tab.stored(:unsent, "shelf"), tab.screen())
  tab.click("Hear take 4")
  heard = Speaker.play.calls[0].args.samples
  expect is_uncovered(heard, 5, 15)
  expect heard[15 * 17_454..] == band.perform(compose(1))[17 * 17_454..23 * 17_454]
  listen(9s)
  tab.press("1")
  expect tab.count(css(".bubble")) == 0 and tab.is_visible("Hear take 5")
  tab.click("Stop take 4")
  expect Speaker.stop.calls.size == 1
  expect tab.stored(:unsent, "shelf") == saved and tab.screen() == report
}

test "a sorted list still plays the take that's named" {
  tab = side_a_report()
  tab.click("Result")
  expect tab.texts(css("tbody tr:first-child > :first-child")) == ["Take 5"]
  tab.click(css("tbody tr:first-child button"))
  expect is_uncovered(Speaker.play.calls[0].args.samples, 13, 26)
}

test "a take that's being heard again stops if its answer is erased" {
  tab = side_a_report()
  tab.click("Hear take 10")
  store_answers(tab, 0)
  expect heading(tab) == "First, learn “Velvet Parade”" and Speaker.stop.calls.size == 1
}

fn expect_two_lines_each(tab: BrowserTab, takes: Int) {
  for width in [320, 390, 760] {
    tab.resize(width, 700)
    rows = tab.bounding_boxes(css("tbody tr"))
    expect rows.size == takes and rows.all(row => row.height < 60.0)
    expect not tab.overflows_horizontally(css("html, tbody tr, tbody tr > *"))
    expect tab.bounding_boxes(css("tbody button")).all(it => min(it.width, it.height) >= 44.0)
  }
}

// This runs in Chromium.
test "each of side A's takes fits two lines on a phone" {
  set_time_limit(120s)
  expect_two_lines_each(side_a_report(), 10)
}
