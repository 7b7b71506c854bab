import test_tabs { css }
import ./listening { FakeSpeaker, listen, open_game, start_take }
import ./speaker { Speaker }

with test_tabs, Speaker = FakeSpeaker {}

test "a screen reader can read the counter, but isn't told of each change" {
  tab = open_game()
  tab.click("Phrase 2")
  listen(800ms)
  expect tab.texts(css(".boombox > p")) == ["Tape counter: 9 beats in"]
  for speaks_up in ["[aria-live]", "[role=status]", "[role=alert]"] {
    expect tab.count(css("{speaks_up} .boombox, .boombox{speaks_up}, .boombox {speaks_up}")) == 0
  }
}

// This runs in Chromium. site/test/digits.mjs measures the digits themselves.
test "on a small phone the counter is on the case, and clear of the cassette's label" {
  set_time_limit(120s)
  tab = open_game()
  tab.resize(320, 700)
  tab.click("Phrase 4")
  shown = tab.bounding_box(css(".tape-counter"))
  expect shown.overlaps(tab.bounding_box(css(".case")))
  for part in [".song-title", ".tape-number", ".dial"] {
    expect not shown.overlaps(tab.bounding_box(css(part)))
  }

  expect not tab.overflows_horizontally(css("html"))
}

test "his words pile up as he says them" {
  tab = start_take(:a, 1)
  listen(3700ms)
  early = tab.texts(css(".bubble p"))[0]
  listen(1100ms)
  late = tab.texts(css(".bubble p"))[0]
  expect late.starts_with(early) and 0 < early.size < late.size
}

// This runs in Chromium. In the last take he talks from beat 5 to beat 28.
test "the bubble fits his words, and never outgrows the boombox" {
  set_time_limit(120s)
  tab = start_take(:a, 10)
  listen(3100ms)
  (radio, early) = (tab.bounding_box(css(".boombox")), tab.bounding_box(css(".bubble")))
  expect early.width < 0.3 * radio.width and early.height < 0.3 * radio.height
  listen(11s)
  late = tab.bounding_box(css(".bubble"))
  expect late.width > 0.45 * radio.width and late.height > 2.0 * early.height
  expect late.y > radio.y and late.y + late.height < radio.y + radio.height
}
