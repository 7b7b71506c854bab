// What this tab does when the shelf is changed from outside it.
import storage
import ./address
import ./deck
import ./game
import ./saved
import ./screens
import ./shelf_storage

live watcher = storage.watch(shelf_storage.key, on.outside_change: follow_the_shelf())

// A tape is never picked afresh under a player who has begun on this one.
fn follow_the_shelf() {
  if saved.catch_up() and deck.is_untouched and not screens.is_taping { address.pick_again() }
}

// This stops even a side's first take, which has no earlier answers to lose.
task stop_when_cleared {
  restart on saved.clearings

  stop_any_take()
}

var takes_seen = 0

// A take can't go on without the answers that led to it, however they were lost.
task stop_when_answers_are_lost {
  restart on game.takes_done

  if game.takes_done < @takes_seen { stop_any_take() }
  @takes_seen = game.takes_done
}

fn stop_any_take() {
  if screens.is_taping or deck.track == :uncovered { screens.stop_taping() }
}
