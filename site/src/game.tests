// What the speaker is given in a take.
import math
import test_tabs { wait }
import ./composer { compose }
import ./listening { FakeSpeaker, answer_takes, heading, listen, one_beat, open_game, start_take }
import ./speaker { Speaker }

with test_tabs, Speaker = FakeSpeaker {}

test "the speaker plays the jump that the page reports" {
  _ = start_take(:a, 1)
  song = band.perform(compose(1))
  heard = Speaker.play.calls[0].args.samples
  expect heard[..6 * one_beat] == song[..6 * one_beat]
  expect heard[9 * one_beat..] == song[12 * one_beat..18 * one_beat]
}

// This is also where the page's JavaScript is seen to deal the tape that the native tests do.
test "a link plays its own tape's ten takes, each with the jump that's reported" {
  set_time_limit(120s)
  tab = open_game(address: "/?tape=99999")
  tab.click("Start taping")
  (song, beat) = (band.perform(compose(99_999)), 16_134)
  takes: List<(Int, Int, Int, Str)> = [
    (6, 5, 11, "Yes! It carried on."),
    (12, 5, 20, "Not quite. It skipped ahead 3 beats."),
    (14, 10, 24, "Yes! It carried on."),
    (10, 14, 21, "Not quite. It slipped back 3 beats."),
    (13, 11, 24, "Yes! It carried on."),
    (6, 11, 19, "Not quite. It skipped ahead 2 beats."),
    (10, 11, 24, "Not quite. It skipped ahead 3 beats."),
    (5, 13, 20, "Not quite. It skipped ahead 2 beats."),
    (6, 20, 24, "Not quite. It slipped back 2 beats."),
    (4, 24, 26, "Not quite. It slipped back 2 beats."),
  ]
  for i, (leaves, talk, returns, report) in takes {
    answer_takes(tab, "c")
    expect heading(tab) == report
    heard = Speaker.play.calls[i].args.samples
    expect heard[..leaves * beat] == song[..leaves * beat]
    expect heard[(leaves + talk) * beat..] == song[returns * beat..(returns + 6) * beat]

    // He talks to the very end, so there's no silence to count in.
    for half_second in heard[leaves * beat..(leaves + talk) * beat].reversed().chunks(16_000) {
      expect half_second.size < 16_000 or half_second.any(sample => sample.abs() > 0.2)
    }
  }
}

// How much of the music there is in a sound: 1 if it's there in full, and near 0 if it isn't.
fn share_of(music: [F32], sound: [F32]) -> F64 {
  (a, b) = (music.map(sample => F64(sample)), sound.map(sample => F64(sample)))
  math.dot(a, b) / math.dot(a, a)
}

test "no stretch of the song can be heard while he talks" {
  _ = start_take(:a, 1)
  song = band.perform(compose(1))
  talk = Speaker.play.calls[0].args.samples[6 * one_beat..9 * one_beat]
  for from in 0..=29 {
    expect share_of(song[from * one_beat..(from + 3) * one_beat], talk).abs() < 0.05
  }
}

// In this take he cuts in at beat 4, and talks for 17.
test "on side B there's silence when he stops, and the number keys answer nothing" {
  tab = start_take(:b, 1)
  listen(11_400ms)
  expect heading(tab) == "Oh no, it's him. Keep it going…"
  listen(400ms)
  expect heading(tab) == "He's stopped. Where had you got to?"
  for key in ["1", "2", "3"] { tab.press(key) }
  wait(10s)
  expect Speaker.play.calls.size == 1 and tab.stored(:unsent, "shelf") is none
  expect Speaker.play.calls[0].args.samples[..4 * one_beat]
    == band.perform(compose(1))[..4 * one_beat]
}
