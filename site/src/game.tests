import test_tabs { css, wait }
import ./composer { compose }
import ./listening { FakeSpeaker, heading, listen, one_beat, start_take }
import ./speaker { Speaker }

with test_tabs, Speaker = FakeSpeaker {}

// In this take he cuts in at beat 4, and talks for 17.
test "on side B there's silence when he stops, and the number keys answer nothing" {
  tab = start_take(:b, 1)
  listen(11_400ms)
  expect heading(tab) == "Oh no, it's him. Keep it going…"
  listen(400ms)
  expect heading(tab) == "He's stopped. Where had you got to?"
  for key in ["1", "2", "3"] { tab.press(key) }
  wait(10s)
  expect Speaker.play.calls.size == 1 and tab.stored(:unsent, "shelf") is none
  expect Speaker.play.calls[0].args.samples[..4 * one_beat]
    == band.perform(compose(1))[..4 * one_beat]
}
