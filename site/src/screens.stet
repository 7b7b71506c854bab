// Which screen is showing, and the ways from one to another.
import ./address
import ./deck
import ./game
import ./place
import ./saved

pub type Screen = learning | taping | report

pub var is_taping = false

pub live current: Screen = if @is_taping {
  :taping
} else if game.is_finished {
  :report
} else {
  :learning
}

// Goes on to the first take that has no answer, or else to the report.
pub fn go_on() {
  if game.is_finished { return open_report() }
  @is_taping = true
  game.play_next_take()
}

// The counter keeps the place where the last sound ended, unless this cuts that sound short.
fn open_report() {
  ended_at = if deck.is_playing { none } else { place.on_counter }
  stop_taping()
  if ended_at is some(beat) { deck.leave_at(beat) }
}

pub fn stop_taping() {
  @is_taping = false
  game.leave_take()
}

pub fn clear_shelf() {
  stop_taping()
  saved.erase()
}

task stop_for_another_side {
  restart on address.loaded

  stop_taping()
}
