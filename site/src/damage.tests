import test_tabs { BrowserTab, css, role }
import ./listening { FakeSpeaker, answer_takes, confirm_at, open_game }
import ./speaker { Speaker }

with Speaker = FakeSpeaker {}

const one_tape_lost = "One tape couldn't be read, and has been left off your shelf."
const shelf_lost = "Your shelf couldn't be read, so it's empty."

fn notices(tab: BrowserTab) -> List<Text> {
  tab.texts(role(:alert)).filter(it => not it.is_empty())
}

fn shelved_sides(tab: BrowserTab) -> List<Text> { tab.texts(css(".shelf small")) }

fn saved_text(tab: BrowserTab) -> Text { tab.stored(:unsent, "shelf") else "" }

fn all_stored(tab: BrowserTab) -> List<Text> {
  tab.stored_keys(:local).filter_map(key => tab.stored(:local, key))
    + tab.stored_keys(:unsent).filter_map(key => tab.stored(:unsent, key))
}

fn clear_shelf(tab: BrowserTab) {
  tab.click("Clear the shelf")
  tab.click("Erase them")
}

test "a damaged mark costs only its own tape, and its copy is kept until the shelf is cleared"
    with test_tabs {
  set_time_limit(120s)
  tab = open_game()
  for number in 1..=3 {
    tab.visit("/?tape={number}")
    tab.click("Start taping")
    answer_takes(tab, "ccc")
  }

  tab.visit("/?tape=2&side=b")
  tab.click("Start taping")
  confirm_at(tab, 20)
  damaged = saved_text(tab).replace(`"beat":20`, `"beat":33`)
  tab.store(:unsent, "shelf", damaged, is_heard: false)
  tab.visit("/")
  expect tab.is_visible("Start taping") and not any n in 1..=3 { tab.address() == "/?tape={n}" }
  tab.visit("/?tape=1")
  expect shelved_sides(tab) == ["1 of 3 so far", "3 of 3 so far"]
  expect notices(tab) == [one_tape_lost]

  tab.click("Go on with take 4")
  expect notices(tab) == [one_tape_lost]
  answer_takes(tab, "a")
  expect notices(tab) == []
  tab.reload()
  expect shelved_sides(tab) == ["2 of 4 so far", "3 of 3 so far"] and notices(tab) == []
  expect all_stored(tab).has(damaged)
  clear_shelf(tab)
  expect all_stored(tab).all(text => text == `{"tapes":[]}`)
}

test "a shelf that's cut off half way is empty, says so, and can be begun again" with test_tabs {
  tab = open_game()
  expect notices(tab) == []
  tab.click("Start taping")
  answer_takes(tab, "c")
  damaged = saved_text(tab).first_bytes(saved_text(tab).size / 2)
  tab.store(:unsent, "shelf", damaged, is_heard: false)
  tab.reload()
  expect tab.count(css(".shelf li")) == 0 and notices(tab) == [shelf_lost]
  tab.click("Start taping")
  answer_takes(tab, "a")
  expect shelved_sides(tab) == ["1 of 1 so far"] and notices(tab) == []
  expect all_stored(tab).has(damaged)
}
