// Shows what really happened, once the player has answered.
import icons { Icon }
import ./buttons { SongButton }
import ./drift { Mark }
import ./game
import ./habits { Answer }
import ./place
import ./roll { AnswerComparison, MarkComparison }
import ./screens
import ./wording

pub view AnswerReveal(answer: Answer) {
  <hgroup role="status">
    <h2>
      if answer.is_right() {
        <span class="right">"Yes! "</span>
      } else {
        <span class="wrong">"Not quite. "</span>
      }
      "It {wording.describe_jump(answer.cut).lower_ascii()}."
    </h2>
    <p>{wording.explain_answer(answer)}</p>
  </hgroup>
  <AnswerComparison
    song={game.tape.song}
    cut={answer.cut}
    take_beat={place.in_take}
    song_beat={place.in_song}
  />
  <Controls/>
}

pub view MarkReveal(mark: Mark) {
  <hgroup role="status">
    <h2>
      if mark.beats_ahead() == 0 { <span class="right">"Yes! "</span> }
      "Your mark was {wording.describe_mark(mark).lower_ascii()}."
    </h2>
    <p>
      "He talked for {mark.gap.length()} beats, so that's a drift of {wording.describe_drift(mark.drift())}."
    </p>
  </hgroup>
  <div class="has-flags">
    <MarkComparison song={game.tape.song} mark={mark} playhead={place.in_take else place.in_song}/>
  </div>
  <Controls/>
}

view Controls() {
  <div class="controls">
    <button class="primary" autofocus on.click={screens.go_on()}>
      if game.is_finished { "See how your head runs" } else { "Next take" }
      <Icon name={icons.arrow_right}/>
    </button>
    <button on.click={game.play_uncovered()}>
      <Icon name={icons.mic_off}/>"Hear what he covered"
    </button>
    <SongButton/>
  </div>
}
