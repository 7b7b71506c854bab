// Placing and confirming a mark on side B. The tests of side A's answers are in take_screen.tests.
import test_tabs { BrowserTab, css, wait }
import ./band
import ./composer { compose }
import ./listening {
  FakeSpeaker, heading, listen, marked_beat, one_beat, start_take, step_mark_to, wait_for_silence,
}
import ./speaker { Speaker }

with test_tabs, Speaker = FakeSpeaker {}

// In side B's sixth take he cuts in 5 beats into the song, and talks for 16.
fn marking() -> BrowserTab {
  tab = start_take(:b, 6)
  wait_for_silence(tab)
  tab
}

test "nothing can be marked while he talks, and there's no mark when he stops" {
  tab = start_take(:b, 6)
  for pause in [1s, 10s] {
    listen(pause)
    tab.press("right")
    expect tab.is_disabled("A beat later") and tab.is_disabled("A beat earlier")
    expect tab.is_disabled("Confirm")
    expect tab.count(css(".slider")) == 0 and tab.count(css(".note")) < 7
  }

  expect heading(tab) == "Oh no, it's him. Keep it going…"
  wait_for_silence(tab)
  expect tab.count(css(".slider .note")) == 31 and tab.attribute(css("line.cut-in"), "x1") == "5"
  expect marked_beat(tab) is none and tab.is_disabled("Confirm") and Speaker.play.calls.size == 1
}

test "the mark steps from where he cut in to the song's end, and plays up to two beats" {
  set_time_limit(120s)
  tab = marking()
  song = band.perform(compose(1))
  tab.click(each("A beat earlier", "A beat later"))
  expect marked_beat(tab) == 5
  tab.press("left")
  expect marked_beat(tab) == 5
  tab.click("A beat later")
  tab.press_in("Your mark", "up")
  expect tab.texts(css("small.mark")) == ["your mark, 7 beats in"]
  for (mark, end) in [(24, 26), (19, 21), (30, 32), (31, 32), (32, 32)] {
    step_mark_to(tab, mark)
    heard = Speaker.play.calls.last()?.args.samples else panic("the take has played")
    expect heard.size == (end - mark) * one_beat
    if heard.is_empty() { continue }

    // It fades in over 3 ms and out over 30, so that even a held note doesn't click.
    expect heard[0] == 0.0
      and heard[96..heard.size - 960] == song[mark * one_beat + 96..end * one_beat - 960]
  }

  tab.press("right")
  wait(5s)
  expect marked_beat(tab) == 32 and tab.is_enabled("A beat earlier")
}

test "a held arrow key keeps moving the mark" {
  tab = start_take(:b, 1)
  wait_for_silence(tab)
  tab.key_down("right")
  for _ in 0..5 { tab.key_repeat("right") }
  tab.key_up("right")
  expect marked_beat(tab) == 9
}

test "starting a take again removes its mark" {
  tab = marking()
  step_mark_to(tab, 9)
  tab.click("Start this take again")
  expect heading(tab) == "Sing along in your head"
  expect tab.is_disabled("Confirm")
  wait_for_silence(tab)
  expect marked_beat(tab) is none and tab.is_disabled("Confirm")
}

test "Enter on the picture confirms a mark, and holding it doesn't start the next take" {
  set_time_limit(120s)
  tab = start_take(:b, 1)
  wait_for_silence(tab)
  silent = tab.screen()
  tab.press_in("Your mark", "enter")
  expect tab.screen() == silent and Speaker.play.calls.size == 1
  step_mark_to(tab, 19)
  tab.key_down("enter")
  for _ in 0..20 {
    listen(100ms)
    tab.key_repeat("enter")
  }

  tab.key_up("enter")
  expect tab.is_visible("Take 1 of 8") and heading(tab) == "Your mark was 2 beats behind."
  expect tab.is_visible("your mark, 19 beats in")
  tab.press("enter")
  expect tab.is_visible("Take 2 of 8") and heading(tab) == "Sing along in your head"
}

test "Enter confirms nothing on a step button, or if it was down before there was a mark" {
  tab = marking()
  tab.key_down("enter")
  tab.press("right")
  tab.key_repeat("enter")
  tab.key_up("enter")
  tab.press_in("A beat later", "enter")
  expect marked_beat(tab) == 6 and tab.is_enabled("Confirm")
}

// This runs in Chromium.
test "the mark follows a mouse or a finger, and its buttons suit a phone" {
  set_time_limit(120s)
  tab = marking()
  lane = css(".slider .lane")
  tab.point_at(lane, 23.6, 12.0)
  expect marked_beat(tab) is none
  tab.pointer_down()
  expect marked_beat(tab) == 24
  for (x, beat) in [(24.4, 24), (2.0, 5), (1.0, 5), (33.0, 32), (19.4, 19)] {
    tab.point_at(lane, x, 12.0)
    expect marked_beat(tab) == beat
  }

  tab.pointer_up()
  tab.point_at(lane, 10.0, 12.0)

  // The take played, and then each new place once.
  expect marked_beat(tab) == 19 and Speaker.play.calls.size == 5
  tab.resize(320, 700)
  tab.finger_down(lane, 12.0, 12.0)
  expect marked_beat(tab) == 12
  tab.finger_move(lane, 31.8, 12.0)
  tab.finger_up()
  expect marked_beat(tab) == 32 and not tab.overflows_horizontally(css("html"))
  expect tab.bounding_boxes(css(".choices button")).all(it => min(it.width, it.height) >= 44.0)
}

// He cuts in at beat 5 in takes 3, 6 and 8, which are due at beats 24, 21 and 17.
test "takes that are due at different places look and sound alike until the mark is confirmed" {
  set_time_limit(120s)
  var seen = List<Text>(), heard = List<List<F32>>()
  for number in [3, 6, 8] {
    tab = start_take(:b, number)
    wait_for_silence(tab)
    expect tab.count(css(`.teeth[transform="rotate(0)"]`)) == 2 and tab.count(css(".playhead")) == 0
    silent = (tab.texts(css(".inlay > :not(.take-count)")), tab.count(css(".lane *")))
    step_mark_to(tab, 21)
    seen.push(
      "{silent.0.join(" ")} {silent.1} {tab.texts(css(".inlay > :not(.take-count)")).join(" ")}"
    )
    heard.push(Speaker.play.calls.last()?.args.samples else [])
    tab.close()
  }

  expect Set.of(seen).size == 1
    and heard[0].size > 0
    and heard[0] == heard[1]
    and heard[1] == heard[2]
}

test "the right mouse button places no mark, and the up and down arrows step it" {
  set_time_limit(120s)
  tab = start_take(:b, 1)
  wait_for_silence(tab)
  tab.right_click("Your mark")
  expect marked_beat(tab) is none
  for (key, beat) in [("down", 4), ("down", 4), ("up", 5), ("up", 6), ("up", 7), ("down", 6)] {
    tab.press_in("Your mark", key)
    expect marked_beat(tab) == beat
  }
}
