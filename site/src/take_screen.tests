import math
import test_tabs { BrowserTab, becomes_true, css, wait }
import ./band
import ./composer { compose }
import ./listening {
  FakeSpeaker, answer_takes, heading, listen, marked_beat, one_beat, open_game, start_take,
  step_mark_to, wait_for_return, wait_for_silence,
}
import ./speaker { Speaker }

with test_tabs, Speaker = FakeSpeaker {}

test "a take can't be answered until the music is back" {
  tab = start_take(:a, 1)
  listen(3s)
  expect heading(tab) == "Sing along in your head" and tab.is_disabled("Carried on")
  listen(1800ms)
  expect heading(tab) == "Oh no, it's him. Keep it going…" and tab.is_disabled("Carried on")
  expect tab.count(css(".on-air .bubble")) == 1
  listen(500ms)
  expect heading(tab) == "It's back. At the right place?" and tab.count(css(".bubble")) == 0
  tab.click("Skipped ahead")
  expect heading(tab) == "Yes! It skipped ahead 3 beats."
}

test "the speaker plays the jump that the page reports" {
  _ = start_take(:a, 1)
  song = band.perform(compose(1))
  heard = Speaker.play.calls[0].args.samples
  expect heard[..6 * one_beat] == song[..6 * one_beat]
  expect heard[9 * one_beat..] == song[12 * one_beat..18 * one_beat]
}

// This is also where the page's JavaScript is seen to deal the tape that the native tests do.
test "a link plays its own tape's ten takes, each with the jump that's reported" {
  set_time_limit(120s)
  tab = open_game(address: "/?tape=99999")
  tab.click("Start taping")
  (song, beat) = (band.perform(compose(99_999)), 16_134)
  takes: List<(Int, Int, Int, Str)> = [
    (6, 5, 11, "Yes! It carried on."),
    (12, 5, 20, "Not quite. It skipped ahead 3 beats."),
    (14, 10, 24, "Yes! It carried on."),
    (10, 14, 21, "Not quite. It slipped back 3 beats."),
    (13, 11, 24, "Yes! It carried on."),
    (6, 11, 19, "Not quite. It skipped ahead 2 beats."),
    (10, 11, 24, "Not quite. It skipped ahead 3 beats."),
    (5, 13, 20, "Not quite. It skipped ahead 2 beats."),
    (6, 20, 24, "Not quite. It slipped back 2 beats."),
    (4, 24, 26, "Not quite. It slipped back 2 beats."),
  ]
  for i, (leaves, talk, returns, report) in takes {
    answer_takes(tab, "c")
    expect heading(tab) == report
    heard = Speaker.play.calls[i].args.samples
    expect heard[..leaves * beat] == song[..leaves * beat]
    expect heard[(leaves + talk) * beat..] == song[returns * beat..(returns + 6) * beat]

    // He talks to the very end, so there's no silence to count in.
    for half_second in heard[leaves * beat..(leaves + talk) * beat].reversed().chunks(16_000) {
      expect half_second.size < 16_000 or half_second.any(sample => sample.abs() > 0.2)
    }
  }
}

// How much of the music there is in a sound: 1 if it's there in full, and near 0 if it isn't.
fn share_of(music: [F32], sound: [F32]) -> F64 {
  (a, b) = (music.map(sample => F64(sample)), sound.map(sample => F64(sample)))
  math.dot(a, b) / math.dot(a, a)
}

test "no stretch of the song can be heard while he talks" {
  _ = start_take(:a, 1)
  song = band.perform(compose(1))
  talk = Speaker.play.calls[0].args.samples[6 * one_beat..9 * one_beat]
  for from in 0..=29 {
    expect share_of(song[from * one_beat..(from + 3) * one_beat], talk).abs() < 0.05
  }
}

test "nothing on the page keeps time while he talks, or shows where the song came back" {
  tab = start_take(:a, 1)
  listen(3s)
  expect tab.count(css(".playhead")) == 1 and tab.count(css(`.teeth[transform="rotate(0)"]`)) == 0
  listen(1s)
  expect tab.count(css(".playhead")) == 0 and tab.count(css(`.teeth[transform="rotate(0)"]`)) == 2
  expect tab.attribute(css(".cover"), "width") == "26" and tab.count(css(".note")) == 7
  listen(2s)
  expect tab.count(css(".playhead")) == 0 and tab.count(css(".sounding")) == 0
  expect tab.attribute(css(".cover"), "width") == "26" and tab.count(css(".note")) == 7
}

test "a stopped take has to be heard again, and he says something new" {
  tab = start_take(:a, 1)
  listen(4s)
  tab.click("Stop the tape")
  wait(10s)
  expect Speaker.stop.calls.size == 1
  expect heading(tab) == "The tape is stopped" and tab.is_disabled("Carried on")
  tab.click("Start this take again")
  wait_for_return(tab)
  (first, second) = (Speaker.play.calls[0].args.samples, Speaker.play.calls[1].args.samples)
  expect first.size == second.size and first != second
}

test "a wrong answer is marked, and the next take starts from the top" {
  tab = start_take(:a, 1)
  wait(30s)
  tab.click("Slipped back")
  expect heading(tab) == "Not quite. It skipped ahead 3 beats."
  tab.click("Next take")
  expect tab.is_visible("Take 2 of 10") and tab.is_disabled("Carried on")
  wait_for_return(tab)
  tab.click("Carried on")
  expect heading(tab) == "Yes! It carried on."
  expect tab.name_of(css(".marks")) == "1 right out of 2"
  expect tab.count(css(".marks .wrong + .right")) == 1
}

test "a take that ends in a hidden tab waits for its answer" {
  tab = start_take(:a, 1)
  tab.hide()
  wait(1m)
  tab.show()
  listen(1s)
  expect tab.is_enabled("Carried on")
}

test "a number key answers, but not too early and not twice, and Enter goes on" {
  tab = start_take(:a, 1)
  tab.press("1")
  listen(4s)
  tab.press("2")
  wait_for_return(tab)
  tab.press("3")
  tab.press("1")
  expect tab.name_of(css(".marks")) == "1 right out of 1"
  tab.press("enter")
  tab.press("1")
  expect tab.is_visible("Take 2 of 10") and tab.name_of(css(".marks")) == "1 right out of 1"
}

// The music returns 4.9 seconds in.
test "a number key that's held from before the return doesn't answer" {
  tab = start_take(:a, 1)
  listen(3500ms)
  tab.key_down("2")
  for _ in 0..35 {
    listen(100ms)
    tab.key_repeat("2")
  }

  tab.key_up("2")
  expect heading(tab) == "It's back. At the right place?"
  tab.press("3")
  expect heading(tab) == "Yes! It skipped ahead 3 beats."
}

// Enter and the space bar press whichever button has the focus, so each one is given it in turn.
test "no key that went down before he stopped answers a take, wherever the focus goes" {
  set_time_limit(120s)
  key = each("1", "2", "3", "enter", "space")
  side = each("a", "b")
  tab = open_game(address: "/?tape=1&side={side}")
  tab.click("Start taping")
  listen(4s)
  tab.focus(css(".inlay"))
  tab.key_down(key)
  if side == "a" {
    wait_for_return(tab)
  } else {
    wait_for_silence(tab)
    tab.click("A beat later")
  }

  for place in 1..=3 {
    expect tab.stored(:unsent, "shelf") is none
    tab.focus(css(".choices button:nth-child({place})"))
    tab.key_repeat(key)
  }

  tab.key_up(key)
  expect tab.stored(:unsent, "shelf") is none

  // The same key does answer once it has gone down afresh.
  tab.press(key)
  expect (tab.stored(:unsent, "shelf") is not none) == (side == "a" or key is "enter" | "space")
}

test "a held arrow key keeps moving the mark" {
  tab = start_take(:b, 1)
  wait_for_silence(tab)
  tab.key_down("right")
  for _ in 0..5 { tab.key_repeat("right") }
  tab.key_up("right")
  expect marked_beat(tab) == 9
}

test "his words pile up as he says them" {
  tab = start_take(:a, 1)
  listen(3700ms)
  early = tab.texts(css(".bubble p"))[0]
  listen(1100ms)
  late = tab.texts(css(".bubble p"))[0]
  expect late.starts_with(early) and 0 < early.size < late.size
}

// This runs in Chromium. In the last take he talks from beat 5 to beat 28.
test "the bubble fits his words, and never outgrows the boombox" {
  set_time_limit(120s)
  tab = start_take(:a, 10)
  listen(3100ms)
  (radio, early) = (tab.bounding_box(css(".boombox")), tab.bounding_box(css(".bubble")))
  expect early.width < 0.3 * radio.width and early.height < 0.3 * radio.height
  listen(11s)
  late = tab.bounding_box(css(".bubble"))
  expect late.width > 0.45 * radio.width and late.height > 2.0 * early.height
  expect late.y > radio.y and late.y + late.height < radio.y + radio.height
}

// In side B's sixth take he cuts in 5 beats into the song, and talks for 16.
fn marking() -> BrowserTab {
  tab = start_take(:b, 6)
  wait_for_silence(tab)
  tab
}

test "nothing can be marked while he talks, and there's no mark when he stops" {
  tab = start_take(:b, 6)
  for pause in [1s, 10s] {
    listen(pause)
    tab.press("right")
    expect tab.is_disabled("A beat later") and tab.is_disabled("A beat earlier")
    expect tab.is_disabled("Confirm")
    expect tab.count(css(".slider")) == 0 and tab.count(css(".note")) < 7
  }

  expect heading(tab) == "Oh no, it's him. Keep it going…"
  wait_for_silence(tab)
  expect tab.count(css(".slider .note")) == 31 and tab.attribute(css("line.cut-in"), "x1") == "5"
  expect marked_beat(tab) is none and tab.is_disabled("Confirm") and Speaker.play.calls.size == 1
}

test "the mark steps from where he cut in to the song's end, and plays up to two beats" {
  set_time_limit(120s)
  tab = marking()
  song = band.perform(compose(1))
  tab.click(each("A beat earlier", "A beat later"))
  expect marked_beat(tab) == 5
  tab.press("left")
  expect marked_beat(tab) == 5
  tab.click("A beat later")
  tab.press_in("Your mark", "up")
  expect tab.texts(css("small.mark")) == ["your mark, 7 beats in"]
  for (mark, end) in [(24, 26), (19, 21), (30, 32), (31, 32), (32, 32)] {
    step_mark_to(tab, mark)
    heard = Speaker.play.calls.last()?.args.samples else panic("the take has played")
    expect heard.size == (end - mark) * one_beat
    if heard.is_empty() { continue }

    // It fades in over 3 ms and out over 30, so that even a held note doesn't click.
    expect heard[0] == 0.0
      and heard[96..heard.size - 960] == song[mark * one_beat + 96..end * one_beat - 960]
  }

  tab.press("right")
  wait(5s)
  expect marked_beat(tab) == 32 and tab.is_enabled("A beat earlier")
}

test "starting a take again removes its mark" {
  tab = marking()
  step_mark_to(tab, 9)
  tab.click("Start this take again")
  expect heading(tab) == "Sing along in your head"
  expect tab.is_disabled("Confirm")
  wait_for_silence(tab)
  expect marked_beat(tab) is none and tab.is_disabled("Confirm")
}

test "Enter on the picture confirms a mark, and holding it doesn't start the next take" {
  set_time_limit(120s)
  tab = start_take(:b, 1)
  wait_for_silence(tab)
  silent = tab.screen()
  tab.press_in("Your mark", "enter")
  expect tab.screen() == silent and Speaker.play.calls.size == 1
  step_mark_to(tab, 19)
  tab.key_down("enter")
  for _ in 0..20 {
    listen(100ms)
    tab.key_repeat("enter")
  }

  tab.key_up("enter")
  expect tab.is_visible("Take 1 of 8") and heading(tab) == "Your mark was 2 beats behind."
  expect tab.is_visible("your mark, 19 beats in")
  tab.press("enter")
  expect tab.is_visible("Take 2 of 8") and heading(tab) == "Sing along in your head"
}

test "Enter confirms nothing on a step button, or if it was down before there was a mark" {
  tab = marking()
  tab.key_down("enter")
  tab.press("right")
  tab.key_repeat("enter")
  tab.key_up("enter")
  tab.press_in("A beat later", "enter")
  expect marked_beat(tab) == 6 and tab.is_enabled("Confirm")
}

// This runs in Chromium.
test "the mark follows a mouse or a finger, and its buttons suit a phone" {
  set_time_limit(120s)
  tab = marking()
  lane = css(".slider .lane")
  tab.point_at(lane, 23.6, 12.0)
  expect marked_beat(tab) is none
  tab.pointer_down()
  expect marked_beat(tab) == 24
  for (x, beat) in [(24.4, 24), (2.0, 5), (1.0, 5), (33.0, 32), (19.4, 19)] {
    tab.point_at(lane, x, 12.0)
    expect marked_beat(tab) == beat
  }

  tab.pointer_up()
  tab.point_at(lane, 10.0, 12.0)

  // The take played, and then each new place once.
  expect marked_beat(tab) == 19 and Speaker.play.calls.size == 5
  tab.resize(320, 700)
  tab.finger_down(lane, 12.0, 12.0)
  expect marked_beat(tab) == 12
  tab.finger_move(lane, 31.8, 12.0)
  tab.finger_up()
  expect marked_beat(tab) == 32 and not tab.overflows_horizontally(css("html"))
  expect tab.bounding_boxes(css(".choices button")).all(it => min(it.width, it.height) >= 44.0)
}

// He cuts in at beat 5 in takes 3, 6 and 8, which are due at beats 24, 21 and 17.
test "takes that are due at different places look and sound alike until the mark is confirmed" {
  set_time_limit(120s)
  var seen = List<Text>(), heard = List<List<F32>>()
  for number in [3, 6, 8] {
    tab = start_take(:b, number)
    wait_for_silence(tab)
    expect tab.count(css(`.teeth[transform="rotate(0)"]`)) == 2 and tab.count(css(".playhead")) == 0
    silent = (tab.texts(css(".inlay > :not(.counter)")), tab.count(css(".lane *")))
    step_mark_to(tab, 21)
    seen.push(
      "{silent.0.join(" ")} {silent.1} {tab.texts(css(".inlay > :not(.counter)")).join(" ")}"
    )
    heard.push(Speaker.play.calls.last()?.args.samples else [])
    tab.close()
  }

  expect Set.of(seen).size == 1
    and heard[0].size > 0
    and heard[0] == heard[1]
    and heard[1] == heard[2]
}
