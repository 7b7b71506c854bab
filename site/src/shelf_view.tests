import json
import test_tabs { BrowserTab, css }
import ./listening { FakeSpeaker, answer_takes, listen, open_game }
import ./shelf { Shelf }
import ./shelves { Played, answered, marked, marked_right, marks_for, store_shelf }
import ./speaker { Speaker }

with test_tabs, Speaker = FakeSpeaker {}

test "finished tapes are read together" {
  tab = open_game()
  finished = [1, 2].map(number => answered(number, 10, head: :paced(80)))
  store_shelf(tab, finished + [3, 4].map(number => answered(number, 9, head: :paced(130))))
  expect tab.is_visible("Over 2 finished tapes, the tune in your head runs slow.")
}

test "finished B sides are pooled, apart from unfinished ones and from any A side" {
  var sides: List<Played> = [Played { ..marked_right(1, 8), title: "One" }]
  tab = open_game()
  store_shelf(tab, sides)
  expect tab.has_text(css(".shelf p"), "only a hint") and tab.count(css(".shelf p")) == 1

  // The drifts are 7, 7, 8, 8, 10, 11, 13 and 14.
  fast = marks_for([(14, 1), (15, 1), (12, 1), (13, 1), (20, 2), (18, 2), (16, 2), (14, 2)])
  sides.push(Played { number: 2, title: "Two", marks: fast })
  store_shelf(tab, sides)
  pooled = "Side B. Over 2 finished tapes, the tune in your head runs about 4% fast."
  expect tab.texts(css(".shelf p")) == [pooled]

  sides.push(Played { ..marked(3, List.filled(7, 5)), title: "Three" })
  for (number, title) in [(2, "Two"), (4, "Four")] {
    sides.push(Played { ..answered(number, 10, head: :paced(100)), title })
  }

  store_shelf(tab, sides)
  expect tab.texts(css(".shelf p"))
    == ["Side A. Over 2 finished tapes, the tune in your head keeps time.", pooled]
  expect tab.texts(css(".shelf a")) == [
    "One, Tape 1, Side A Not begun",
    "One, Tape 1, Side B Keeps time",
    "Two, Tape 2, Side A 10 of 10",
    "Two, Tape 2, Side B About 9% fast",
    "Three, Tape 3, Side A Not begun",
    "Three, Tape 3, Side B 7 of 8 marked",
    "Four, Tape 4, Side A 10 of 10",
    "Four, Tape 4, Side B Not begun",
  ]
  tab.click("Three, Tape 3, Side B 7 of 8 marked")
  expect tab.address() == "/?tape=3&side=b" and tab.is_visible("Go on with take 8")
  expect tab.texts(css(".shelf [aria-current] small")) == ["7 of 8 marked"]
}

fn link_names(tab: BrowserTab) -> List<Text> {
  List.filled_by(tab.count(css(".shelf a")), i => {
    tab.name_of(css(".shelf li:nth-child({i / 2 + 1}) a:nth-of-type({i % 2 + 1})"))
  })
}

// This runs in Chromium.
test "tapes with one title are told apart by their numbers, which fit a small phone" {
  set_time_limit(120s)
  tab = open_game()
  for number in [4, 12, 14, 99_999] {
    tab.visit("/?tape={number}")
    tab.click("Start taping")
    answer_takes(tab, "c")
  }

  expect tab.texts(css(".shelf .title"))[..3] == List.filled(3, "Cherry Heartbeat")
  expect tab.texts(css(".shelf .tape-label")) == ["Tape 4", "Tape 12", "Tape 14", "Tape 99999"]
  expect Set.of(link_names(tab)).size == 8
  tab.resize(320, 700)
  expect not tab.overflows_horizontally(css("html, .shelf li, .shelf li > *"))
}

test "on any shelf, each tape shows its number, and each link's name has it" (saved: Shelf) {
  tab = open_game()
  tab.store(:unsent, "shelf", json.encode(saved))
  listen(300ms)
  names = link_names(tab)
  expect names.size == 2 * saved.tapes.size and Set.of(names).size == names.size
  for i, number in saved.tapes.keys() {
    expect names[2 * i].contains("Tape {number}, Side A")
    expect names[2 * i + 1].contains("Tape {number}, Side B")
    expect tab.texts(css(".shelf .tape-label"))[i] == "Tape {number}"
  }
}
