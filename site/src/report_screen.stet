import browser
import icons { Icon }
import router
import widgets/toasts
import ./game
import ./heads { Habit }
import ./learn_screen { FlipButton }
import ./reading { Answer }
import ./take_log { AnswerLog }
import ./wording

pub view ReportScreen() {
  verdict = reading.verdict(game.answers)

  <div class="summary">
    <hgroup>
      <p class="score">"{reading.score(game.answers)} of {game.answers.size} right"</p>
      <h2>{wording.headline(verdict)}</h2>
      <p>{wording.advice(verdict)}</p>
    </hgroup>
    <Meters answers={game.answers} verdict={verdict}/>
  </div>
  <div class="controls">
    <button class="primary" on.click={game.new_tape()}>
      <Icon name={icons.cassette_tape}/>"Tape a new song"
    </button>
    <button on.click={await copy_link()}>
      <Icon name={icons.link}/>"Copy a link to this tape"
    </button>
    <FlipButton/>
  </div>
  <AnswerLog answers={game.answers}/>
}

fn copy_link() {
  if await Clipboard.write("{window.origin}{router.url}") {
    toasts.show("Copied. A friend will get the same song and the same takes.", kind: :success)
  } else {
    toasts.show("This browser wouldn't copy it. Copy the page's address instead.", kind: :error)
  }
}

// A row of lamps for each habit, like a tape deck's level meters.
view Meters(answers: [Answer], verdict: Habit?) {
  long_takes = answers.count(answer => answer.is_long())

  <figure>
    <figcaption>"On the {long_takes} long takes, you answered like a head that…"</figcaption>
    for habit in Habit.all {
      fit = reading.fit(habit, answers)
      <div class="meter" class.chosen={verdict == habit}>
        <span class="habit">{wording.describe_head(fit.head)}</span>
        <span class="lamps">
          for i in 0..long_takes { <span class.lit={i < fit.matches}></span> }
        </span>
        <span class="matches">"{fit.matches} of {long_takes}"</span>
      </div>
    }
  </figure>
}
