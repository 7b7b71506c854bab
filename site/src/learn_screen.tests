import test_tabs { css, wait }
import ./band
import ./composer { compose }
import ./listening { FakeSpeaker, listen, one_beat, open_game }
import ./speaker { Speaker }

with test_tabs, Speaker = FakeSpeaker {}

test "the song plays to its end, with one note lit at a time" {
  tab = open_game()
  tab.click("Play the song")
  listen(1s)
  expect tab.count(css(".sounding")) == 1
  expect Speaker.play.calls[0].args.samples == band.perform(compose(1))
  wait(20s)
  expect tab.is_visible("Play the song") and tab.count(css(".sounding")) == 0
}

test "a phrase can be practiced by itself, and stopped" {
  tab = open_game()
  tab.click("Phrase 3")
  expect Speaker.play.calls[0].args.samples
    == band.perform(compose(1))[16 * one_beat..24 * one_beat]
  expect tab.attribute(css(".sounding"), "x") == "16"
  tab.click("Stop the song")
  expect Speaker.stop.calls.size == 1 and tab.count(css(".sounding")) == 0
}

test "another song can be tried, and the first falls silent" {
  tab = open_game()
  tab.click("Play the song")
  tab.click("Try another song")
  expect Speaker.stop.calls.size == 1
  tab.click("Play the song")
  expect Speaker.play.calls[1].args.samples != Speaker.play.calls[0].args.samples
}

test "the song's button is highlighted, except once a sound has been heard to its end" {
  tab = open_game()
  tab.set_frame_rate(20)
  highlighted = css(".controls .primary")
  expect tab.texts(highlighted) == ["Play the song"]
  tab.click("Phrase 1")
  listen(700ms)
  expect tab.is_visible("Tape counter: 1 beat in")
  listen(4s)
  expect tab.texts(highlighted) == ["Start taping"]
  tab.click("Play the song")
  listen(1s)
  tab.click("Stop the song")
  expect tab.texts(highlighted) == ["Play the song"]
}
