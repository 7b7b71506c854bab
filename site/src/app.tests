import test_tabs { css, role, wait }
import ./band
import ./composer { compose }
import ./listening { FakeSpeaker, listen, open_game }

test "the song plays to its end, with one note lit at a time"
    with test_tabs, Speaker = FakeSpeaker {} {
  tab = open_game()
  tab.click("Play the song")
  listen(1s)
  expect tab.count(css(".sounding")) == 1
  expect Speaker.play.calls[0].args.samples == band.perform(compose(1))
  wait(20s)
  expect tab.is_visible("Play the song") and tab.count(css(".sounding")) == 0
}

test "a browser with no sound says so" with test_tabs, Speaker = FakeSpeaker { works: false } {
  tab = open_game()
  tab.click("Play the song")
  expect tab.has_text(role(:alert), "can't make sound")
}

test "another song can be tried, and the first falls silent"
    with test_tabs, Speaker = FakeSpeaker {} {
  tab = open_game()
  tab.click("Play the song")
  tab.click("Try another song")
  expect Speaker.stop.calls.size == 1
  tab.click("Play the song")
  expect Speaker.play.calls[1].args.samples != Speaker.play.calls[0].args.samples
}
