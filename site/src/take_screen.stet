import icons { Icon }
import widgets/shortcuts { Command, KeyCaps }
import ./cut { Outcome }
import ./deck
import ./drift { Mark }
import ./game { Progress }
import ./habits { Answer, score }
import ./place
import ./reveal { AnswerReveal, MarkReveal }
import ./roll { MarkRoll, TakeRoll }
import ./tape { answers_per_tape, marks_per_tape }
import ./tune { song_beats }

pub const answer_keys: List<Command<Outcome>> = [
  Command { id: Outcome.back, label: Outcome.back.label, keys: "1" },
  Command { id: Outcome.faithful, label: Outcome.faithful.label, keys: "2" },
  Command { id: Outcome.ahead, label: Outcome.ahead.label, keys: "3" },
]

// Each id is the beats that it moves the mark by. In a constant, these keys' names can't be proved
// valid.
pub fn step_keys() -> List<Command<Int>> {
  [
    Command { id: -1, label: "A beat earlier", keys: "left" },
    Command { id: 1, label: "A beat later", keys: "right" },
  ]
}

pub view TakeScreen() {
  <div class="take-count">
    <span>"Take {game.take_index + 1} of {game.side.takes}"</span>
    match game.side {
      :a => <AnswerTally answers={game.answers}/>
      :b => <MarkTally marks={game.marks}/>
    }
  </div>
  if game.answer is some(answer) {
    <AnswerReveal answer={answer}/>
  } else if game.mark is some(mark) {
    <MarkReveal mark={mark}/>
  } else {
    <Question/>
  }
}

view AnswerTally(answers: [Answer]) {
  <span class="tally" role="img" aria-label="{score(answers)} right out of {answers.size}">
    for i in 0..answers_per_tape {
      match answers.get(i) {
        some(answer) if answer.is_right() => <span class="right"><Icon name={icons.check}/></span>
        some(_) => <span class="wrong"><Icon name={icons.x}/></span>
        none => <span></span>
      }
    }
  </span>
}

view MarkTally(marks: [Mark]) {
  <span class="tally" role="img" aria-label="{marks.size} of {marks_per_tape} marked">
    for i in 0..marks_per_tape {
      match marks.get(i)?.beats_ahead() {
        some(0) => <span class="right"><Icon name={icons.check}/></span>
        some(ahead) => <span class="off">
          <Icon name={if ahead > 0 { icons.chevron_right } else { icons.chevron_left }}/>
        </span>
        none => <span></span>
      }
    }
  </span>
}

table prompt(progress: Progress) -> (Str, Str) {
  :stopped  => ("The tape is stopped", "Start this take again when you're ready.")
  :lead_in  => ("Sing along in your head", "He could cut in at any moment.")
  :talking  => ("Oh no, it's him. Keep it going…", "Don't let the song stop in your head.")
  :returned => ("It's back. At the right place?", "Compare it with where you had got to.")
  :marking  => ("He's stopped. Where had you got to?", "Mark the beat that your head had reached.")
}

table meaning(outcome: Outcome) -> Str {
  :back     => "I'd already passed that"
  :faithful => "Just where I was"
  :ahead    => "I wasn't there yet"
}

view Question() {
  (title, hint) = prompt(game.progress)

  <hgroup aria-live="polite"><h2>{title}</h2><p>{hint}</p></hgroup>
  <div class.has-flags={game.side == :b}>
    if game.progress == :marking {
      <MarkSlider leaves={game.cut.gap.leaves}/>
    } else {
      <TakeRoll song={game.tape.song} cut={game.cut} beat={deck.beat}/>
    }
  </div>

  // A space bar that's already down would press a button that got the focus, as it was let go.
  <div
    class="choices"
    on.keydown={if event.repeat and event.key == " " { event.prevent_default() }}
  >
    match game.side {
      :a => for command in answer_keys key command.id { <Choice command={command}/> }
      :b => {
        for command in step_keys() key command.id { <Step command={command}/> }
        <button class="confirm" disabled={game.marked_beat is none} on.click={game.confirm_mark()}>
          <strong><Icon name={icons.check}/>"Confirm"</strong>
        </button>
      }
    }
  </div>

  is_under_way = game.progress is :lead_in | :talking

  <button class="ghost again" on.click={if is_under_way { deck.eject() } else { game.play_take() }}>
    <Icon name={if is_under_way { icons.square } else { icons.rotate_ccw }}/>
    if is_under_way { "Stop the tape" } else { "Start this take again" }
  </button>
}

view Choice(command: Command<Outcome>) {
  outcome = command.id
  icon = match outcome {
    :back => icons.rewind
    :faithful => icons.play
    :ahead => icons.fast_forward
  }

  <button
    aria-label={outcome.label}
    aria-keyshortcuts={command.keys}
    disabled={game.progress != :returned}
    on.click={game.say(outcome)}
  >
    <strong><Icon name={icon}/>{outcome.label}</strong>
    <small>{meaning(outcome)}</small>
    <span class="key wide-only"><KeyCaps keys={command.keys}/></span>
  </button>
}

// Confirming gives the focus to "Next take", which Enter would press too if it weren't prevented.
// Stet itself keeps a held Enter's repeats from pressing it.
view MarkSlider(leaves: Int) {
  var is_dragging = false

  <div
    class="slider"
    role="slider"
    tabindex="0"
    autofocus
    aria-label="Your mark"
    aria-valuemin={leaves}
    aria-valuemax={song_beats}
    aria-valuenow={game.marked_beat}
    aria-valuetext={if game.marked_beat is some(beat) { "{beat} beats in" } else { "No mark yet" }}
    on.keydown.up.prevent={game.step_mark(1)}
    on.keydown.down.prevent={game.step_mark(-1)}
    on.keydown.enter.prevent={if not event.repeat { game.confirm_mark() }}
    on.pointerdown={
      @is_dragging = event.button == 0
      if @is_dragging { game.move_mark(beat_under(event, leaves)) }
    }
    on.pointermove={
      beat = beat_under(event, leaves)
      if @is_dragging and game.marked_beat != beat { game.move_mark(beat) }
    }
    on.pointerup={@is_dragging = false}
    on.pointercancel={@is_dragging = false}
  >
    <MarkRoll
      song={game.tape.song}
      leaves={leaves}
      mark={game.marked_beat}
      playhead={place.in_song}
    />
  </div>
}

// The nearest beat that can be marked.
fn beat_under(pointer: PointerEvent, leaves: Int) -> Int {
  (pointer.x / pointer.width * F64(song_beats)).round().to_int_clamped(leaves, song_beats)
}

view Step(command: Command<Int>) {
  <button
    aria-label={command.label}
    disabled={game.progress != :marking}
    on.click={game.step_mark(command.id)}
  >
    <strong>
      <Icon name={if command.id < 0 { icons.step_back } else { icons.step_forward }}/>
      {command.label}
    </strong>
    <span class="key wide-only"><KeyCaps keys={command.keys}/></span>
  </button>
}
