// Answering a take. The tests of side B's mark are in marking.tests.
import test_tabs { css, wait }
import ./listening {
  FakeSpeaker, heading, listen, open_game, start_take, wait_for_return, wait_for_silence,
}
import ./speaker { Speaker }

with test_tabs, Speaker = FakeSpeaker {}

test "a take can't be answered until the music is back" {
  tab = start_take(:a, 1)
  listen(3s)
  expect heading(tab) == "Sing along in your head" and tab.is_disabled("Carried on")
  listen(1800ms)
  expect heading(tab) == "Oh no, it's him. Keep it going…" and tab.is_disabled("Carried on")
  expect tab.count(css(".on-air .bubble")) == 1
  listen(500ms)
  expect heading(tab) == "It's back. At the right place?" and tab.count(css(".bubble")) == 0
  tab.click("Skipped ahead")
  expect heading(tab) == "Yes! It skipped ahead 3 beats."
}

test "nothing on the page keeps time while he talks, or shows where the song came back" {
  tab = start_take(:a, 1)
  listen(3s)
  expect tab.count(css(".playhead")) == 1 and tab.count(css(`.teeth[transform="rotate(0)"]`)) == 0
  listen(1s)
  expect tab.count(css(".playhead")) == 0 and tab.count(css(`.teeth[transform="rotate(0)"]`)) == 2
  expect tab.attribute(css(".cover"), "width") == "26" and tab.count(css(".note")) == 7
  listen(2s)
  expect tab.count(css(".playhead")) == 0 and tab.count(css(".sounding")) == 0
  expect tab.attribute(css(".cover"), "width") == "26" and tab.count(css(".note")) == 7
}

test "a stopped take has to be heard again, and he says something new" {
  tab = start_take(:a, 1)
  listen(4s)
  tab.click("Stop the tape")
  wait(10s)
  expect Speaker.stop.calls.size == 1
  expect heading(tab) == "The tape is stopped" and tab.is_disabled("Carried on")
  tab.click("Start this take again")
  wait_for_return(tab)
  (first, second) = (Speaker.play.calls[0].args.samples, Speaker.play.calls[1].args.samples)
  expect first.size == second.size and first != second
}

test "a wrong answer is marked, and the next take starts from the top" {
  tab = start_take(:a, 1)
  wait(30s)
  tab.click("Slipped back")
  expect heading(tab) == "Not quite. It skipped ahead 3 beats."
  tab.click("Next take")
  expect tab.is_visible("Take 2 of 10") and tab.is_disabled("Carried on")
  wait_for_return(tab)
  tab.click("Carried on")
  expect heading(tab) == "Yes! It carried on."
  expect tab.name_of(css(".tally")) == "1 right out of 2"
  expect tab.count(css(".tally .wrong + .right")) == 1
}

test "a take that ends in a hidden tab waits for its answer" {
  tab = start_take(:a, 1)
  tab.hide()
  wait(1m)
  tab.show()
  listen(1s)
  expect tab.is_enabled("Carried on")
}

test "a number key answers, but not too early and not twice, and Enter goes on" {
  tab = start_take(:a, 1)
  tab.press("1")
  listen(4s)
  tab.press("2")
  wait_for_return(tab)
  tab.press("3")
  tab.press("1")
  expect tab.name_of(css(".tally")) == "1 right out of 1"
  tab.press("enter")
  tab.press("1")
  expect tab.is_visible("Take 2 of 10") and tab.name_of(css(".tally")) == "1 right out of 1"
}

// The music returns 4.9 seconds in.
test "a number key that's held from before the return doesn't answer" {
  tab = start_take(:a, 1)
  listen(3500ms)
  tab.key_down("2")
  for _ in 0..35 {
    listen(100ms)
    tab.key_repeat("2")
  }

  tab.key_up("2")
  expect heading(tab) == "It's back. At the right place?"
  tab.press("3")
  expect heading(tab) == "Yes! It skipped ahead 3 beats."
}

// Enter and the space bar press whichever button has the focus, so each one is given it in turn.
test "no key that went down before he stopped answers a take, wherever the focus goes" {
  set_time_limit(120s)
  key = each("1", "2", "3", "enter", "space")
  side = each("a", "b")
  tab = open_game(address: "/?tape=1&side={side}")
  tab.click("Start taping")
  listen(4s)
  tab.focus(css(".inlay"))
  tab.key_down(key)
  if side == "a" {
    wait_for_return(tab)
  } else {
    wait_for_silence(tab)
    tab.click("A beat later")
  }

  for place in 1..=3 {
    expect tab.stored(:unsent, "shelf") is none
    tab.focus(css(".choices button:nth-child({place})"))
    tab.key_repeat(key)
  }

  tab.key_up(key)
  expect tab.stored(:unsent, "shelf") is none

  // The same key does answer once it has gone down afresh.
  tab.press(key)
  expect (tab.stored(:unsent, "shelf") is not none) == (side == "a" or key is "enter" | "space")
}
