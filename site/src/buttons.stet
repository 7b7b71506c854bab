// Buttons that more than one screen has.
import icons { Icon }
import ./address
import ./deck
import ./game
import ./place

pub view SongButton(...button) {
  is_playing = place.in_song is not none
  <button on.click={if is_playing { deck.eject() } else { game.play_song() }} ...>
    <Icon name={if is_playing { icons.square } else { icons.play }}/>
    if is_playing { "Stop the song" } else { "Play the song" }
  </button>
}

pub view FlipButton() {
  <button on.click={address.flip()}><Icon name={icons.repeat}/>"Flip the tape"</button>
}
