import test_tabs { css, wait }
import ./listening { FakeSpeaker, heading, listen, miss_first_take, one_beat, open_game }
import ./shelves { answered, marked, marked_right, old_shelf, store_shelf }
import ./speaker { Speaker }

with test_tabs, Speaker = FakeSpeaker {}

test "only side=b names side B, which has the same song" {
  (query, label, takes) =
    each(("&side=b", "B", 8), ("", "A", 10), ("&side=x", "A", 10), ("&side=B", "A", 10))
  tab = open_game(address: "/?tape=1{query}")
  expect heading(tab) == "First, learn “Velvet Parade”"
  expect tab.texts(css(".tape-number")) == ["TAPE 1 · SIDE {label}"]
  tab.click("Start taping")
  expect tab.is_visible("Take 1 of {takes}")
  expect Speaker.play.calls[0].args.samples.size == (if label == "A" { 15 } else { 21 }) * one_beat
}

test "a new song keeps the side" {
  tab = open_game(address: each("/?tape=1&side=b", "/?side=b"))
  first = tab.address()
  tab.click("Try another song")
  expect tab.address() != first and [first, tab.address()].all(it => it.ends_with("&side=b"))
}

test "the tape can be flipped however far its sides have got, and that silences it" {
  (done, side_a) = each((0, "Start taping"), (3, "Go on with take 4"), (10, "Tape a new song"))
  tab = open_game()
  store_shelf(tab, [answered(1, done)])
  tab.click(if done == 10 { "Hear take 10" } else { "Play the song" })
  tab.click("Flip the tape")
  expect tab.address() == "/?tape=1&side=b" and tab.is_visible("Start taping")
  expect Speaker.stop.calls.size == 1
  tab.click("Flip the tape")
  expect tab.address() == "/?tape=1" and tab.is_visible(side_a)
}

test "going back to side B from a take that only side A has ends that take" {
  tab = open_game(address: "/?tape=1&side=b")
  store_shelf(tab, [answered(1, 9)])
  tab.click("Flip the tape")
  tab.click("Go on with take 10")
  listen(1s)
  tab.back()
  expect tab.is_visible("Start taping") and Speaker.stop.calls.size == 1
}

test "changing the tape in the middle of a take silences it" {
  miss_first_take().close()
  tab = open_game(address: "/?tape=2")
  tab.click("Start taping")
  stops = Speaker.stop.calls.size
  tab.click(css(".shelf a", showing: "Side A"))
  expect heading(tab) == "First, learn “Velvet Parade”" and Speaker.stop.calls.size == stops + 1
}

test "an address with no real tape in it gets one, which a reload keeps" {
  tab = open_game(address: each("/", "/?tape=0", "/?tape=100000", "/?tape=abba"))
  first = heading(tab)
  expect first.starts_with("First, learn") and not tab.is_visible("Your shelf")
  tab.reload()
  expect heading(tab) == first
}

test "an unfinished tape is picked up where it was left" {
  miss_first_take().close()
  tab = open_game(address: "/")
  expect tab.address() == "/?tape=1" and tab.texts(css(".shelf small")) == ["0 of 1 so far"]
  tab.click("Go on with take 2")
  expect tab.is_visible("Take 2 of 10")
}

test "the bare address follows answers that come back just after the page opens" {
  tab = open_game()
  tab.store(:unsent, "shelf", old_shelf([(2, 1)]))
  tab.visit("/")
  store_shelf(tab, [marked(1, [0, 0, 0])])
  expect tab.address() == "/?tape=1&side=b" and tab.is_visible("Go on with take 4")
  store_shelf(tab, [marked_right(1, 8)])
  expect not tab.address().starts_with("/?tape=1&") and tab.is_visible("Start taping")
}

test "no save takes away a tape that was named, chosen, played or looked at for a while" {
  (address, button, pause) = each<(Str, Str?, Duration)>(
    ("/?tape=2", none, 0s),
    ("/", some("Flip the tape"), 0s),
    ("/", some("Play the song"), 0s),
    ("/", some("Start taping"), 0s),
    ("/", none, 11s),
  )
  tab = open_game(address: address)
  if button is some(label) { tab.click(label) }
  wait(pause)
  before = tab.address()
  store_shelf(tab, [marked(1, [0])])
  expect tab.address() == before
}
