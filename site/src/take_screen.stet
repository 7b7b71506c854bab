import icons { Icon }
import widgets/shortcuts { Command, KeyCaps }
import ./cut { Outcome }
import ./deck
import ./game { Progress }
import ./reading { Answer, score }
import ./reveal { Reveal }
import ./roll { TakeRoll }
import ./tape { takes_per_tape }

pub const answer_keys: List<Command<Outcome>> = [
  Command { id: Outcome.back, label: Outcome.back.label, keys: "1" },
  Command { id: Outcome.faithful, label: Outcome.faithful.label, keys: "2" },
  Command { id: Outcome.ahead, label: Outcome.ahead.label, keys: "3" },
]

pub view TakeScreen() {
  <div class="counter">
    <span>"Take {game.take_index + 1} of {game.side.takes}"</span>
    if game.side == :a { <Marks answers={game.answers}/> }
  </div>
  if game.answer is some(answer) { <Reveal answer={answer}/> } else { <Question/> }
}

view Marks(answers: [Answer]) {
  <span class="marks" role="img" aria-label="{score(answers)} right out of {answers.size}">
    for i in 0..takes_per_tape {
      match answers.get(i) {
        some(answer) if answer.is_right() => <span class="right"><Icon name={icons.check}/></span>
        some(_) => <span class="wrong"><Icon name={icons.x}/></span>
        none => <span></span>
      }
    }
  </span>
}

table prompt(progress: Progress) -> (Str, Str) {
  :stopped  => ("The tape is stopped", "Start this take again when you're ready.")
  :lead_in  => ("Sing along in your head", "He could cut in at any moment.")
  :talking  => ("Oh no, it's him. Keep it going…", "Don't let the song stop in your head.")
  :returned => ("It's back. At the right place?", "Compare it with where you had got to.")
  :marking  => ("He's stopped. Where had you got to?", "Mark the beat that your head had reached.")
}

table meaning(outcome: Outcome) -> Str {
  :back     => "I'd already passed that"
  :faithful => "Just where I was"
  :ahead    => "I wasn't there yet"
}

view Question() {
  (title, hint) = prompt(game.progress)

  <hgroup aria-live="polite"><h2>{title}</h2><p>{hint}</p></hgroup>
  <TakeRoll song={game.tape.song} cut={game.cut} beat={deck.beat}/>
  if game.side == :a {
    <div class="choices">
      for command in answer_keys key command.id { <Choice command={command}/> }
    </div>
  }

  is_under_way = game.progress is :lead_in | :talking

  <button class="ghost again" on.click={if is_under_way { deck.eject() } else { game.play_take() }}>
    <Icon name={if is_under_way { icons.square } else { icons.rotate_ccw }}/>
    if is_under_way { "Stop the tape" } else { "Start this take again" }
  </button>
}

view Choice(command: Command<Outcome>) {
  outcome = command.id
  icon = match outcome {
    :back => icons.rewind
    :faithful => icons.play
    :ahead => icons.fast_forward
  }

  <button
    aria-label={outcome.label}
    aria-keyshortcuts={command.keys}
    disabled={game.progress != :returned}
    on.click={game.say(outcome)}
  >
    <strong><Icon name={icon}/>{outcome.label}</strong>
    <small>{meaning(outcome)}</small>
    <span class="key wide-only"><KeyCaps keys={command.keys}/></span>
  </button>
}
