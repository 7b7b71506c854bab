// The place in the song that the page shows, on its pictures and on the tape counter.
import ./counter
import ./deck
import ./game

live playhead: F64? = match deck.track {
  some(track) if deck.is_playing => F64(counter.first_beat(track, game.cut)) + deck.beat
  else => none
}

// The playhead is on the song's picture or on the take's. Side B's covered take is on neither.
live is_song = deck.track is some(:song | :phrase(_) | :from_mark(_))
live is_take = deck.track is some(:interrupted | :uncovered | :comeback)
pub live in_song = if @is_song { @playhead } else { none }
pub live in_take = if @is_take { @playhead } else { none }

pub live on_counter = if deck.track is some(track) {
  heard = deck.beat.floor().to_int_clamped()
  counter.reading(track, game.cut, heard, not deck.is_playing, game.is_answered)
} else {
  deck.left_at
}
