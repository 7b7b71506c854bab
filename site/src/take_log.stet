// A report's list of takes, each of which can be heard again.
import fields
import icons { Icon }
import extra/data_table
import ./deck
import ./drift { Mark }
import ./game
import ./habits { Answer }
import ./wording

data AnswerRow { number: Int, talk: Int, music: Text, said: Text, result: Text }
AnswerRow is fields.Fields

fn answer_row(number: Int, answer: Answer) -> AnswerRow {
  AnswerRow {
    number,
    talk: answer.cut.talk,
    music: wording.describe_jump(answer.cut),
    said: answer.said.label,
    result: if answer.is_right() { "Right" } else { "Wrong" },
  }
}

pub view AnswerLog(answers: [Answer]) {
  live rows = List.filled_by(answers.size, i => answer_row(i + 1, answers[i]))
  live columns = [
    data_table.column("music", "The song"),
    data_table.column("said", "You said"),
    data_table.column("result", "Result"),
  ]

  <TakeLog rows={@rows} number_of={row => row.number} side_columns={@columns}>
    view side_cell(row, field) {
      is_right = answers[row.number - 1].is_right()
      match field {
        "music" => "{row.music}"
        "said" => <span class="said">{row.said}</span>
        else => <span class={if is_right { "right" } else { "wrong" }}>
          {row.result}
        </span>
      }
    }
  </TakeLog>
}

data MarkRow { number: Int, talk: Int, ahead: Int, due: Int, drift: Int }
MarkRow is fields.Fields

fn mark_row(number: Int, mark: Mark) -> MarkRow {
  MarkRow {
    number,
    talk: mark.gap.length(),
    ahead: mark.beats_ahead(),
    due: mark.gap.returns,
    drift: mark.drift(),
  }
}

pub view MarkLog(marks: [Mark]) {
  live rows = List.filled_by(marks.size, i => mark_row(i + 1, marks[i]))
  live columns = [
    data_table.column("ahead", "Your mark"),
    data_table.column("due", "Beats into the song"),
    data_table.column("drift", "Drift"),
  ]

  <TakeLog rows={@rows} number_of={row => row.number} side_columns={@columns}>
    view side_cell(row, field) {
      mark = marks[row.number - 1]
      match field {
        "ahead" => <span class.right={row.ahead == 0}>{wording.describe_mark(mark)}</span>
        "due" => <span class="places">"Due at {row.due}, marked {mark.beat}"</span>
        else => "{wording.describe_drift(row.drift)}"
      }
    }
  </TakeLog>
}

// Either side's rows have a `number` and a `talk`, and that side draws the columns after those.
view TakeLog<Row: fields.Fields + Owned + Copy>(
  rows: List<Row>,
  number_of: fn(Row) -> Int,
  side_columns: [data_table.Column],
  side_cell: view(Row, Text),
) {
  live columns = [data_table.column("number", "Take"), data_table.column("talk", "He talked for")]
    + side_columns
    + [data_table.actions_column("Hear it again")]
  live log = data_table.table(rows, row => "{number_of(row)}", @columns)

  <data_table.Table class="log" table={@log} label="The takes">
    view cell(row, field) {
      match field {
        "number" => "Take {number_of(row)}"
        "talk" => <span class="talk">"{@log.cell_text(row, field)} beats"</span>
        "actions" => <HearButton index={number_of(row) - 1}/>
        else => side_cell(row, field)
      }
    }
  </data_table.Table>
}

view HearButton(index: Int) {
  is_playing = game.uncovered_take == index

  <button
    class="ghost icon"
    aria-label={if is_playing { "Stop take {index + 1}" } else { "Hear take {index + 1}" }}
    on.click={if is_playing { deck.eject() } else { game.hear_again(index) }}
  >
    <Icon name={if is_playing { icons.square } else { icons.play }}/>
  </button>
}
