import icons { Icon }
import ./deck
import ./game
import ./roll { SongRoll }
import ./tune { beats_per_phrase, song_beats }

pub view LearnScreen() {
  song = game.tape.song

  <hgroup>
    <h2>"First, learn “{song.title}”"</h2>
    <p>
      "It's the new one from {song.band}, and you want it on tape. Turn your sound on, and play it until you can hum along."
    </p>
  </hgroup>
  <div>
    <SongRoll song={song} playhead={game.song_beat}/>
    <div class="phrases">
      for phrase in 0..song_beats / beats_per_phrase {
        <button class="ghost small" on.click={game.play_phrase(phrase)}>
          <Icon name={icons.play}/>"Phrase {phrase + 1}"
        </button>
      }
    </div>
  </div>
  <div class="controls">
    <button
      class="primary"
      on.click={if deck.is_playing { deck.eject() } else { game.play_song() }}
    >
      if deck.is_playing {
        <Icon name={icons.square}/>"Stop"
      } else {
        <Icon name={icons.play}/>"Play the song"
      }
    </button>
  </div>
}
