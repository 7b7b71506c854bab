import json
import test_tabs { css, wait }
import ./composer { compose }
import ./listening { FakeSpeaker, confirm_at, heading, listen, one_beat, open_game, start_take }
import ./shelves { answered, marked, marked_right, store_shelf }
import ./speaker { Speaker }

with test_tabs, Speaker = FakeSpeaker {}

test "only side=b names side B, which has the same song" {
  (query, label, takes) =
    each(("&side=b", "B", 8), ("", "A", 10), ("&side=x", "A", 10), ("&side=B", "A", 10))
  tab = open_game(address: "/?tape=1{query}")
  expect heading(tab) == "First, learn “Velvet Parade”"
  expect tab.texts(css(".tape-number")) == ["TAPE 1 · SIDE {label}"]
  tab.click("Start taping")
  expect tab.is_visible("Take 1 of {takes}")
  expect Speaker.play.calls[0].args.samples.size == (if label == "A" { 15 } else { 21 }) * one_beat
}

test "the tape can be flipped however far its sides have got, and that silences it" {
  (done, side_a) = each((0, "Start taping"), (3, "Go on with take 4"), (10, "Tape a new song"))
  tab = open_game()
  store_shelf(tab, [answered(1, done)])
  tab.click(if done == 10 { "Hear take 10" } else { "Play the song" })
  tab.click("Flip the tape")
  expect tab.address() == "/?tape=1&side=b" and tab.is_visible("Start taping")
  expect Speaker.stop.calls.size == 1
  tab.click("Flip the tape")
  expect tab.address() == "/?tape=1" and tab.is_visible(side_a)
}

test "going back to side B from a take that only side A has ends that take" {
  tab = open_game(address: "/?tape=1&side=b")
  store_shelf(tab, [answered(1, 9)])
  tab.click("Flip the tape")
  tab.click("Go on with take 10")
  listen(1s)
  tab.back()
  expect tab.is_visible("Start taping") and Speaker.stop.calls.size == 1
}

test "a new song keeps the side" {
  tab = open_game(address: each("/?tape=1&side=b", "/?side=b"))
  first = tab.address()
  tab.click("Try another song")
  expect tab.address() != first and [first, tab.address()].all(it => it.ends_with("&side=b"))
}

// In this take he cuts in at beat 4, and talks for 17.
test "on side B there's silence when he stops, and the number keys answer nothing" {
  tab = start_take(:b, 1)
  listen(11_400ms)
  expect heading(tab) == "Oh no, it's him. Keep it going…"
  listen(400ms)
  expect heading(tab) == "He's stopped. Where had you got to?"
  for key in ["1", "2", "3"] { tab.press(key) }
  wait(10s)
  expect Speaker.play.calls.size == 1 and tab.stored(:unsent, "shelf") is none
  expect Speaker.play.calls[0].args.samples[..4 * one_beat]
    == band.perform(compose(1))[..4 * one_beat]
}

// The shelf as the page wrote it before side B. Each answer is "carried on".
fn old_shelf(tapes: [(SongNumber, Size)]) -> Text {
  entries = tapes.map(((number, takes)) => {
    given = Tape(number).cuts[..takes].map(cut => json.fill(`{"cut":?,"said":"faithful"}`, cut))
    `[` + "{number}" + `,{"title":"Old","answers":[` + given.join(",") + `]}]`
  })

  `{"tapes":[` + entries.join(",") + `]}`
}

test "an old shelf loses nothing, and the bare address reopens the side that was answered last" {
  set_time_limit(120s)
  tab = open_game()
  tab.store(:unsent, "shelf", old_shelf([(1, 10), (2, 1)]))
  tab.visit("/")
  expect tab.address() == "/?tape=2" and tab.is_visible("Go on with take 2")
  tab.visit("/?tape=1")
  tab.set_frame_rate(4)
  report = tab.texts(css(".summary, tbody"))
  expect tab.texts(css(".score")) == ["2 of 10 right"]
  tab.click("Flip the tape")
  for start in ["Start taping", "Next take", "Next take"] {
    tab.click(start)
    confirm_at(tab, 7)
  }

  tab.close()
  again = open_game(address: each("/", "/?side=a"))
  expect again.address() == "/?tape=1&side=b" and again.is_visible("Go on with take 4")
  again.click("Flip the tape")
  expect again.texts(css(".summary, tbody")) == report
  expect again.texts(css(".shelf small")) == ["2 of 10", "3 of 8 marked", "0 of 1 so far"]
}

test "the bare address follows answers that come back just after the page opens" {
  tab = open_game()
  tab.store(:unsent, "shelf", old_shelf([(2, 1)]))
  tab.visit("/")
  store_shelf(tab, [marked(1, [0, 0, 0])])
  expect tab.address() == "/?tape=1&side=b" and tab.is_visible("Go on with take 4")
  store_shelf(tab, [marked_right(1, 8)])
  expect not tab.address().starts_with("/?tape=1&") and tab.is_visible("Start taping")
}

test "no save takes away a tape that was named, chosen, played or looked at for a while" {
  (address, button, pause) = each<(Str, Str?, Duration)>(
    ("/?tape=2", none, 0s),
    ("/", some("Flip the tape"), 0s),
    ("/", some("Play the song"), 0s),
    ("/", some("Start taping"), 0s),
    ("/", none, 11s),
  )
  tab = open_game(address: address)
  if button is some(label) { tab.click(label) }
  wait(pause)
  before = tab.address()
  store_shelf(tab, [marked(1, [0])])
  expect tab.address() == before
}
