import test_tabs { css, role, wait }
import ./band
import ./composer { compose }
import ./listening { FakeSpeaker, listen, one_beat, open_game, start_take, wait_for_silence }

test "the song plays to its end, with one note lit at a time"
    with test_tabs, Speaker = FakeSpeaker {} {
  tab = open_game()
  tab.click("Play the song")
  listen(1s)
  expect tab.count(css(".sounding")) == 1
  expect Speaker.play.calls[0].args.samples == band.perform(compose(1))
  wait(20s)
  expect tab.is_visible("Play the song") and tab.count(css(".sounding")) == 0
}

test "a browser with no sound says so" with test_tabs, Speaker = FakeSpeaker { works: false } {
  tab = open_game()
  tab.click("Play the song")
  expect tab.has_text(role(:alert), "can't make sound")
}

test "another song can be tried, and the first falls silent"
    with test_tabs, Speaker = FakeSpeaker {} {
  tab = open_game()
  tab.click("Play the song")
  tab.click("Try another song")
  expect Speaker.stop.calls.size == 1
  tab.click("Play the song")
  expect Speaker.play.calls[1].args.samples != Speaker.play.calls[0].args.samples
}

test "a phrase can be practiced by itself, and stopped" with test_tabs, Speaker = FakeSpeaker {} {
  tab = open_game()
  tab.click("Phrase 3")
  expect Speaker.play.calls[0].args.samples
    == band.perform(compose(1))[16 * one_beat..24 * one_beat]
  expect tab.attribute(css(".sounding"), "x") == "16"
  tab.click("Stop the song")
  expect Speaker.stop.calls.size == 1 and tab.count(css(".sounding")) == 0
}

test "clicking at random breaks nothing" with test_tabs, Speaker = FakeSpeaker {} {
  set_time_limit(120s)
  open_game().run_random_steps(30)
}

test "clicking at random breaks nothing on side B, once there's a mark to move"
    with test_tabs, Speaker = FakeSpeaker {} {
  set_time_limit(120s)
  tab = start_take(:b, 8)
  wait_for_silence(tab)
  tab.run_random_steps(30)
}

// This runs in Chromium, with the real speaker.
test "the page fits a small phone, and starts a take" with test_tabs {
  set_time_limit(120s)
  tab = open_game()
  tab.resize(340, 700)
  expect not tab.overflows_horizontally(css("html"))
  tab.click("Start taping")
  expect tab.is_visible("Take 1 of 10") and not tab.is_visible(css(".alert.danger"))
  expect not tab.overflows_horizontally(css("html"))
}
