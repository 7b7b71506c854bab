import browser
import icons { Icon }
import router
import widgets/toasts
import ./address
import ./buttons { FlipButton }
import ./drift { Mark }
import ./game
import ./habits { Answer }
import ./heads { Habit }
import ./take_log { AnswerLog, MarkLog }
import ./wording

pub view ReportScreen() {
  <div class="summary">
    match game.side {
      :a => <AnswerSummary answers={game.answers}/>
      :b => <MarkSummary marks={game.marks}/>
    }
  </div>
  <div class="controls">
    <button class="primary" on.click={address.new_tape()}>
      <Icon name={icons.cassette_tape}/>"Tape a new song"
    </button>
    <button on.click={await copy_link()}>
      <Icon name={icons.link}/>"Copy a link to this tape"
    </button>
    <FlipButton/>
  </div>
  match game.side {
    :a => <AnswerLog answers={game.answers}/>
    :b => <MarkLog marks={game.marks}/>
  }
}

view AnswerSummary(answers: [Answer]) {
  verdict = habits.verdict(answers)

  <hgroup>
    <p class="score">"{habits.score(answers)} of {answers.size} right"</p>
    <h2>{wording.habit_headline(verdict)}</h2>
    <p>{wording.advice(verdict)}</p>
  </hgroup>
  <Meters answers={answers} verdict={verdict}/>
}

view MarkSummary(marks: [Mark]) {
  verdict = drift.verdict(marks)
  right = marks.count(mark => mark.beats_ahead() == 0)

  <hgroup>
    <p class="score">"{right} of {marks.size} right on the beat"</p>
    <h2>{wording.drift_headline(verdict)}</h2>
    <p>{wording.advice(verdict.habit())}</p>
  </hgroup>
  <Drifts marks={marks}/>
}

fn copy_link() {
  if await Clipboard.write("{window.origin}{router.url}") {
    toasts.show("Copied. A friend will get the same song and the same takes.", kind: :success)
  } else {
    toasts.show("This browser wouldn't copy it. Copy the page's address instead.", kind: :error)
  }
}

// A row of lamps for each habit, like a tape deck's level meters.
view Meters(answers: [Answer], verdict: Habit?) {
  long_takes = answers.count(answer => answer.is_long())

  <figure>
    <figcaption>"On the {long_takes} long takes, you answered like a head that…"</figcaption>
    for habit in Habit.all {
      fit = habits.fit(habit, answers)
      <div class="meter" class.chosen={verdict == habit}>
        <span class="habit">{wording.describe_head(fit.head)}</span>
        <span class="lamps">
          for i in 0..long_takes { <span class.lit={i < fit.matches}></span> }
        </span>
        <span class="matches">"{fit.matches} of {long_takes}"</span>
      </div>
    }
  </figure>
}

// Each take's drift reaches left or right from a line at zero.
view Drifts(marks: [Mark]) {
  ranked = drift.ranked_drifts(marks)

  // The scale is at least this wide, so that a slight drift looks slight.
  reach = max(20, ranked.map(it => it.drift.abs()).max() else 0)

  <figure class="drifts">
    <figcaption>"How far each take drifted. The hollow ones are dropped."</figcaption>
    <div class="drift-row" aria-hidden="true">
      <small class="axis"><span>"behind"</span><span>"0"</span><span>"ahead"</span></small>
    </div>
    for row in ranked key row.take_number {
      end = 50.0 * F64(row.drift) / F64(reach)
      <div class="drift-row drift" class.dropped={row.is_dropped}>
        <span>"Take {row.take_number}"</span>
        <svg aria-hidden="true">
          <line class="zero" x1="50%" x2="50%" y2="100%"/>
          <line class="stem" x1="50%" x2="{50.0 + end}%" y1="50%" y2="50%"/>
          <circle cx="{50.0 + end}%" cy="50%" r="5"/>
        </svg>
        <span class="amount">
          {wording.describe_drift(row.drift)}
          if row.is_dropped { <small>" dropped"</small> }
        </span>
      </div>
    }
  </figure>
}
