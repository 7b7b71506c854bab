// The state of the game, and the moves that a player can make.
import ./band
import ./deck
import ./recording { Master }
import ./song { SongNumber }
import ./tape { Tape }
import ./tune { beats_per_phrase }

var number: SongNumber = 1
pub live tape = Tape(@number)
live beat_size = band.samples_per_beat(@tape.song.tempo)
live master = Master { samples: band.perform(@tape.song), beat_size: @beat_size }

// The beat of the song that's sounding, while the player is listening to the song by itself.
pub live song_beat = match deck.track {
  some(:song) if deck.is_playing => some(deck.beat)
  some(:phrase(phrase)) if deck.is_playing => some(F64(phrase * beats_per_phrase) + deck.beat)
  else => none
}

pub fn play_song() { deck.play(:song, @master.samples, @beat_size) }

pub fn play_phrase(phrase: Int) {
  size = beats_per_phrase * @beat_size
  deck.play(:phrase(phrase), @master.samples[phrase * size..(phrase + 1) * size], @beat_size)
}
