// Puts cuts and readings into words.
import ./cut { Cut }
import ./reading { Answer }

pub fn describe_jump(cut: Cut) -> Text {
  label = cut.outcome().label
  if cut.jump() == 0 { label } else { "{label} {cut.jump().abs()} beats" }
}

// Where an answer puts the player's head, against a song that had played on under the talk.
pub fn head_place(answer: Answer) -> Str {
  match (answer.cut.outcome(), answer.said) {
    (:back, :back) | (:faithful, :faithful) | (:ahead, :ahead) => "in step with the song"
    (_, :faithful) if answer.cut.gap.ends_on_phrase() => "at the start of a phrase"
    (_, :back) | (:ahead, :faithful) => "running ahead"
    (_, :ahead) | (:back, :faithful) => "lagging behind"
  }
}

pub fn explain(answer: Answer) -> Text {
  talk = "He talked for {answer.cut.talk} beats."
  if answer.is_right() { return "{talk} You didn't lose the thread." }
  "{talk} You said “{answer.said.label.lower_ascii()}”, as if your head was {head_place(answer)}."
}
