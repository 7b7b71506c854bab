import icons { Icon }
import ./address
import ./buttons { FlipButton, SongButton }
import ./deck
import ./game
import ./place
import ./roll { SongRoll }
import ./screens
import ./tune { beats_per_phrase, song_beats }

pub view LearnScreen() {
  live has_listened = not deck.is_untouched and not deck.is_playing

  song = game.tape.song

  <hgroup>
    <h2>"First, learn “{song.title}”"</h2>
    <p>
      "It's the new one from {song.band}, and you want it on tape. Turn your sound on, and play it until you can hum along."
    </p>
  </hgroup>
  <div>
    <SongRoll song={song} playhead={place.in_song}/>
    <div class="phrases">
      for phrase in 0..song_beats / beats_per_phrase {
        <button class="ghost small" on.click={game.play_phrase(phrase)}>
          <Icon name={icons.play}/>"Phrase {phrase + 1}"
        </button>
      }
    </div>
  </div>
  <div class="controls">
    <SongButton class.primary={not @has_listened}/>
    <button class.primary={@has_listened} on.click={screens.go_on()}>
      <Icon name={icons.cassette_tape}/>
      if game.takes_done == 0 { "Start taping" } else { "Go on with take {game.takes_done + 1}" }
    </button>
    <button on.click={address.new_tape()}><Icon name={icons.radio}/>"Try another song"</button>
    <FlipButton/>
  </div>
  <p class="rules">
    <strong>"Side {game.side.label}. "</strong>
    match game.side {
      :a => "You get {game.side.takes} takes, and the announcer covers more of the song as they go on. When it returns, it may have slipped back, carried on or skipped ahead. You say which."
      :b => "You get {game.side.takes} takes, and the announcer talks for a long time in each. When he stops there's silence, and you mark the beat that your head had reached. This side can find even a slight drift."
    }
  </p>
}
