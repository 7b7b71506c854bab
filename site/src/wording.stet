// Puts cuts, places and verdicts into words.
import ./cut { Cut }
import ./damage { Loss }
import ./drift { Mark, Verdict }
import ./habits { Answer }
import ./heads { Habit, Head }

pub fn describe_jump(cut: Cut) -> Text {
  label = cut.outcome().label
  if cut.jump() == 0 { label } else { "{label} {cut.jump().abs()} beats" }
}

// Where an answer puts the player's head, against a song that had played on under the talk.
pub fn head_place(answer: Answer) -> Str {
  claim (result == "in step with the song") == answer.is_right()

  match (answer.cut.outcome(), answer.said) {
    (:back, :back) | (:faithful, :faithful) | (:ahead, :ahead) => "in step with the song"
    (_, :faithful) if answer.cut.gap.ends_on_phrase() => "at the start of a phrase"
    (_, :back) | (:ahead, :faithful) => "running ahead"
    (_, :ahead) | (:back, :faithful) => "lagging behind"
  }
}

pub fn explain_answer(answer: Answer) -> Text {
  talk = "He talked for {answer.cut.talk} beats."
  if answer.is_right() { return "{talk} You didn't lose the thread." }
  "{talk} You said “{answer.said.label.lower_ascii()}”, as if your head was {head_place(answer)}."
}

pub fn describe_mark(mark: Mark) -> Text {
  beats = mark.beats_ahead().abs().with_noun("beat", "beats")
  match mark.beats_ahead() {
    0 => "Right on the beat"
    ahead if ahead > 0 => "{beats} ahead"
    else => "{beats} behind"
  }
}

pub fn describe_place(beat: Int?) -> Text {
  if beat is some(beats) { "{beats.with_noun("beat", "beats")} in" } else { "no reading" }
}

pub fn describe_drift(drift: Int) -> Text {
  if drift > 0 { "+{drift}%" } else { "{drift}%" }
}

pub fn describe_loss(loss: Loss) -> Text {
  match loss {
    :tapes(1) => "One tape couldn't be read, and has been left off your shelf."
    :tapes(count) => "{count} tapes couldn't be read, and have been left off your shelf."
    :whole_shelf => "Your shelf couldn't be read, so it's empty."
  }
}

pub table habit_headline(verdict: Habit?) -> Str {
  some(:steady) => "The tune in your head keeps time"
  some(:fast)   => "The tune in your head runs fast"
  some(:slow)   => "The tune in your head runs slow"
  some(:phrase) => "The tune in your head jumps to the start of a phrase"
  none          => "The tune in your head is hard to pin down"
}

pub fn drift_headline(verdict: Verdict) -> Text {
  match verdict {
    :fast(percent) => "The tune in your head runs about {percent}% fast"
    :slow(percent) => "The tune in your head runs about {percent}% slow"
    else => habit_headline(verdict.habit())
  }
}

pub fn describe_verdict(verdict: Verdict) -> Text {
  match verdict {
    :phrase => "Jumps to a phrase"
    :scattered => "Hard to pin down"
    :steady => "Keeps time"
    :fast(percent) => "About {percent}% fast"
    :slow(percent) => "About {percent}% slow"
  }
}

pub table advice(verdict: Habit?) -> Str {
  some(:steady) => "He can talk all he likes. You and the song tend to come out together."
  some(:fast)   => "You get there before the song does. Try giving the long notes their full length."
  some(:slow)   => "The song gets there before you do. Try keeping the drums going along with the tune."
  some(:phrase) => "A new phrase feels right to you, even when it's early or late. Try singing each one to its end."
  none          => "No one habit explains these answers. It helps to play a song a few more times before you tape it."
}

pub fn describe_head(head: Head) -> Text {
  match head {
    :paced(100) => "Keeps time"
    :paced(pace) if pace > 100 => "Runs {pace - 100}% fast"
    :paced(pace) => "Runs {100 - pace}% slow"
    :phrase_jumper | :phrase_restarter | :phrase_skipper => "Jumps to a phrase"
  }
}
