// Where the shelf is kept, and how an earlier version's is carried over.
import test_tabs { css }
import ./listening {
  FakeSpeaker, answer_takes, clear_shelf, confirm_at, miss_first_take, open_game,
}
import ./shelves { old_shelf }
import ./speaker { Speaker }

with test_tabs, Speaker = FakeSpeaker {}

test "whatever the game saves is in the one area that outlasts a crash" {
  tab = miss_first_take()
  tab.visit("/?tape=2")
  tab.click("Start taping")
  answer_takes(tab, "c")
  expect tab.stored_keys(each(:local, :session)) == [] and tab.stored_keys(:unsent).size > 0
}

test "the game goes on when nothing can be saved" {
  tab = open_game()
  tab.set_storage_full(true)
  tab.click("Start taping")
  answer_takes(tab, "ac")
  expect tab.name_of(css(".tally")) == "2 right out of 2"
}

test "a shelf from an earlier version is kept and added to, and clearing erases it too" {
  tab = open_game()
  answer = `{"cut":{"gap":{"leaves":6,"returns":12},"talk":3},"said":"back"}`
  tab.store(:local, "shelf", `{"tapes":[[1,{"title":"Velvet Parade","answers":[` + answer + `]}]]}`)
  tab.visit("/")
  tab.click("Go on with take 2")
  answer_takes(tab, "c")
  tab.reload()
  expect tab.texts(css(".shelf small")) == ["1 of 2 so far"]
  clear_shelf(tab)
  tab.reload()
  expect not tab.is_visible("Your shelf") and tab.stored(:local, "shelf") == `{"tapes":[]}`
}

test "an old shelf loses nothing, and the bare address reopens the side that was answered last" {
  set_time_limit(120s)
  tab = open_game()
  tab.store(:unsent, "shelf", old_shelf([(1, 10), (2, 1)]))
  tab.visit("/")
  expect tab.address() == "/?tape=2" and tab.is_visible("Go on with take 2")
  tab.visit("/?tape=1")
  tab.set_frame_rate(4)
  report = tab.texts(css(".summary, tbody"))
  expect tab.texts(css(".score")) == ["2 of 10 right"]
  tab.click("Flip the tape")
  for start in ["Start taping", "Next take", "Next take"] {
    tab.click(start)
    confirm_at(tab, 7)
  }

  tab.close()
  again = open_game(address: each("/", "/?side=a"))
  expect again.address() == "/?tape=1&side=b" and again.is_visible("Go on with take 4")
  again.click("Flip the tape")
  expect again.texts(css(".summary, tbody")) == report
  expect again.texts(css(".shelf small")) == ["2 of 10", "3 of 8 marked", "0 of 1 so far"]
}
