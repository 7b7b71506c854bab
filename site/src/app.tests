import test_tabs { css, role }
import ./listening { FakeSpeaker, open_game, start_take, wait_for_silence }

test "a browser with no sound says so" with test_tabs, Speaker = FakeSpeaker { works: false } {
  tab = open_game()
  tab.click("Play the song")
  expect tab.has_text(role(:alert), "can't make sound")
}

test "clicking at random breaks nothing" with test_tabs, Speaker = FakeSpeaker {} {
  set_time_limit(120s)
  open_game().run_random_steps(30)
}

test "clicking at random breaks nothing on side B, once there's a mark to move"
    with test_tabs, Speaker = FakeSpeaker {} {
  set_time_limit(120s)
  tab = start_take(:b, 8)
  wait_for_silence(tab)
  tab.run_random_steps(30)
}

// This runs in Chromium, with the real speaker.
test "the page fits a small phone, and starts a take" with test_tabs {
  set_time_limit(120s)
  tab = open_game()
  tab.resize(340, 700)
  expect not tab.overflows_horizontally(css("html"))
  tab.click("Start taping")
  expect tab.is_visible("Take 1 of 10") and not tab.is_visible(css(".alert.danger"))
  expect not tab.overflows_horizontally(css("html"))
}
