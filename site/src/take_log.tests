import test_tabs { BrowserTab, css }
import ./band
import ./composer { compose }
import ./listening { FakeSpeaker, counter_digits, is_uncovered, listen, one_beat, open_game }
import ./shelves { answered, marked, store_shelf }
import ./speaker { Speaker }

with test_tabs, Speaker = FakeSpeaker {}

fn side_a_report() -> BrowserTab {
  tab = open_game()
  store_shelf(tab, [answered(1, 10)])
  tab
}

fn side_b_report() -> BrowserTab {
  tab = open_game(address: "/?tape=1&side=b")
  store_shelf(tab, [marked(1, [1, 0, -19, 6, 16, -2, 0, 1])])
  tab
}

// In take 4 the song leaves at beat 5, he talks for 10 beats, and it returns at beat 17.
test "a take can be heard again uncovered, and stopped, which changes no answer" {
  tab = side_a_report()
  (saved, report) = (tab.stored(:unsent, "shelf"), tab.screen())
  tab.click("Hear take 4")
  heard = Speaker.play.calls[0].args.samples
  expect is_uncovered(heard, 5, 15)
  expect heard[15 * one_beat..] == band.perform(compose(1))[17 * one_beat..23 * one_beat]
  listen(9s)
  tab.press("1")
  expect tab.count(css(".bubble")) == 0 and tab.is_visible("Hear take 5")
  tab.click("Stop take 4")
  expect Speaker.stop.calls.size == 1
  expect tab.stored(:unsent, "shelf") == saved and tab.screen() == report
}

test "a sorted list still plays the take that's named" {
  tab = side_a_report()
  tab.click("Result")
  expect tab.texts(css("tbody tr:first-child > :first-child")) == ["Take 5"]
  tab.click(css("tbody tr:first-child button"))
  expect is_uncovered(Speaker.play.calls[0].args.samples, 13, 26)
}

test "side B's takes are listed, and each can be heard again" {
  tab = side_b_report()
  expect tab.texts(css("tbody tr")) == [
    "Take 1 17 beats 1 beat ahead Due at 21, marked 22 +6%",
    "Take 2 15 beats Right on the beat Due at 21, marked 21 0%",
    "Take 3 19 beats 19 beats behind Due at 24, marked 5 -100%",
    "Take 4 20 beats 6 beats ahead Due at 26, marked 32 +30%",
    "Take 5 12 beats 16 beats ahead Due at 16, marked 32 +133%",
    "Take 6 16 beats 2 beats behind Due at 21, marked 19 -13%",
    "Take 7 13 beats Right on the beat Due at 21, marked 21 0%",
    "Take 8 12 beats 1 beat ahead Due at 17, marked 18 +8%",
  ]
  saved = tab.stored(:unsent, "shelf")
  tab.click("Hear take 4")
  heard = Speaker.play.calls[0].args.samples
  expect is_uncovered(heard, 6, 26)
  expect heard[26 * one_beat..] == band.perform(compose(1))[26 * one_beat..]
  tab.press("right")
  expect tab.is_visible("Stop take 4") and tab.stored(:unsent, "shelf") == saved
}

test "side B's takes sort by their drift, and the first row still plays its own" {
  tab = side_b_report()
  tab.click("Drift")
  expect tab.texts(css("tbody tr > :first-child")) == [3, 6, 2, 7, 1, 8, 4, 5].map(n => "Take {n}")
  tab.click(css("tbody tr:first-child button"))
  listen(17s)
  expect counter_digits(tab) == "30"
}

fn expect_two_lines_each(tab: BrowserTab, takes: Int) {
  for width in [320, 390, 760] {
    tab.resize(width, 700)
    rows = tab.bounding_boxes(css("tbody tr"))
    expect rows.size == takes and rows.all(row => row.height < 60.0)
    expect not tab.overflows_horizontally(css("html, tbody tr, tbody tr > *"))
    expect tab.bounding_boxes(css("tbody button")).all(it => min(it.width, it.height) >= 44.0)
  }
}

// This runs in Chromium.
test "each take fits two lines on a phone" {
  set_time_limit(120s)
  expect_two_lines_each(side_a_report(), 10)
  expect_two_lines_each(side_b_report(), 8)
}
