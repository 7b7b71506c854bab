// Shows what really happened, once the player has answered.
import icons { Icon }
import ./game
import ./learn_screen { SongButton }
import ./reading { Answer }
import ./wording

pub view Reveal(answer: Answer) {
  <hgroup role="status">
    <h2>
      if answer.is_right() {
        <span class="right">"Yes! "</span>
      } else {
        <span class="wrong">"Not quite. "</span>
      }
      "It {wording.describe_jump(answer.cut).lower_ascii()}."
    </h2>
  </hgroup>
  <div class="controls">
    <button class="primary" autofocus on.click={game.go_on()}>
      "Next take"<Icon name={icons.arrow_right}/>
    </button>
    <SongButton/>
  </div>
}
