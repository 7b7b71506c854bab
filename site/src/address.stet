// The address says which side of which tape is in the deck. If it doesn't, one is picked.
import router
import ./saved
import ./song { SongNumber, song_count }
import ./tape { Side, TapeSide }

// The pick is the side that the shelf has to reopen, or else this new song.
var spare = new_song()
var picked: TapeSide = saved.shelved.side_to_reopen() else @spare
var picked_at = if named() is none { some(Clock.now()) } else { none }

pub live loaded = named() else @picked

task show_the_pick {
  restart on @loaded

  if named() is none { router.replace(link_to(@loaded)) }
}

// After a crash, the latest answers come back a moment after the page has opened and picked. That
// looks just like another tab's save, so it counts only early on, while the pick is still loaded.
pub fn pick_again() {
  is_early = Clock.now() < (@picked_at else return) + 10s
  if not is_early or @loaded != @picked { return }
  @picked = saved.shelved.side_to_reopen() else @spare
  router.replace(link_to(@picked))
}

pub fn new_tape() { router.push(link_to(new_song())) }

pub fn flip() {
  router.push(link_to(TapeSide { ..@loaded, side: @loaded.side.other() }))
}

pub fn link_to(wanted: TapeSide) -> Href {
  if wanted.side == :a { "?tape={wanted.number}" } else { "?tape={wanted.number}&side=b" }
}

fn named() -> TapeSide? {
  number = try SongNumber.of(try (try router.query("tape")).to_int())
  TapeSide { number, side: named_side() }
}

fn named_side() -> Side {
  if router.query("side") == "b" { :b } else { :a }
}

fn new_song() -> TapeSide {
  TapeSide { number: 1 + Random.below(song_count), side: named_side() }
}
