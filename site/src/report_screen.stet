import browser
import fields
import icons { Icon }
import router
import extra/data_table
import widgets/toasts
import ./game
import ./heads { Habit }
import ./reading { Answer }
import ./wording

pub view ReportScreen() {
  verdict = reading.verdict(game.answers)

  <div class="summary">
    <hgroup>
      <p class="score">"{reading.score(game.answers)} of {game.answers.size} right"</p>
      <h2>{wording.headline(verdict)}</h2>
      <p>{wording.advice(verdict)}</p>
    </hgroup>
    <Meters answers={game.answers} verdict={verdict}/>
  </div>
  <div class="controls">
    <button class="primary" on.click={game.new_tape()}>
      <Icon name={icons.cassette_tape}/>"Tape a new song"
    </button>
    <button on.click={await copy_link()}>
      <Icon name={icons.link}/>"Copy a link to this tape"
    </button>
  </div>
  <TakeLog answers={game.answers}/>
}

fn copy_link() {
  if await Clipboard.write("{window.origin}{router.url}") {
    toasts.show("Copied. A friend will get the same song and the same takes.", kind: :success)
  } else {
    toasts.show("This browser wouldn't copy it. Copy the page's address instead.", kind: :error)
  }
}

// A row of lamps for each habit, like a tape deck's level meters.
view Meters(answers: [Answer], verdict: Habit?) {
  long_takes = answers.count(answer => answer.is_long())

  <figure>
    <figcaption>"On the {long_takes} long takes, you answered like a head that…"</figcaption>
    for habit in Habit.all {
      fit = reading.fit(habit, answers)
      <div class="meter" class.chosen={verdict == habit}>
        <span class="habit">{wording.describe_head(fit.head)}</span>
        <span class="lamps">
          for i in 0..long_takes { <span class.lit={i < fit.matches}></span> }
        </span>
        <span class="matches">"{fit.matches} of {long_takes}"</span>
      </div>
    }
  </figure>
}

data LogRow { number: Int, talk: Int, music: Text, said: Text, head: Text, is_right: Bool }
LogRow is fields.Fields

fn log_row(number: Int, answer: Answer) -> LogRow {
  LogRow {
    number,
    talk: answer.cut.talk,
    music: wording.describe_jump(answer.cut),
    said: answer.said.label,
    head: wording.head_place(answer),
    is_right: answer.is_right(),
  }
}

view TakeLog(answers: [Answer]) {
  live rows = List.filled_by(answers.size, i => log_row(i + 1, answers[i]))
  live columns = [
    data_table.column("number", "Take"),
    data_table.column("talk", "He talked for"),
    data_table.column("music", "The song"),
    data_table.column("said", "You said"),
    data_table.column("head", "Your head seemed"),
  ]
  live log = data_table.table(@rows, row => "{row.number}", @columns)

  <data_table.Table table={@log} label="The takes">
    view cell(row, field) {
      match field {
        "number" => "Take {row.number}"
        "talk" => "{row.talk} beats"
        "head" => <span class={if row.is_right { "right" } else { "wrong" }}>
          {row.head}
        </span>
        else => "{@log.cell_text(row, field)}"
      }
    }
  </data_table.Table>
}
