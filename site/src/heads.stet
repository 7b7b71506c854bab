// Imaginary listeners, each of whom carries a tune through the talk in their own way.
import ./cut { Cut, Outcome }
import ./tune { beats_per_phrase }

pub type Habit = steady | fast | slow | phrase

// A pace is a percentage of the song's tempo. A jumper goes to the nearest start of a phrase, a
// restarter goes back to the start of the one that it's in, and a skipper goes on to the next.
pub type Head = paced(Int) | phrase_jumper | phrase_restarter | phrase_skipper

pub table heads_with(habit: Habit) -> List<Head> {
  :steady => [:paced(100)]
  :fast   => [:paced(110), :paced(120), :paced(130)]
  :slow   => [:paced(90), :paced(80), :paced(70)]
  :phrase => [:phrase_jumper, :phrase_restarter, :phrase_skipper]
}

// A head takes its own place to be the true one, and doesn't notice less than a beat's difference.
pub fn Head.answer(self, cut: Cut) -> Outcome {
  claim if self == :paced(100) { result == cut.outcome() }

  surprise = 100 * cut.gap.returns - @place_after(cut)
  if surprise >= 100 { :ahead } else if surprise <= -100 { :back } else { :faithful }
}

// Where this head has got to when the announcer stops, in hundredths of a beat.
fn Head.place_after(self, cut: Cut) -> Int {
  match self {
    :paced(pace) => 100 * cut.gap.leaves + pace * cut.talk
    :phrase_jumper => 100 * phrase_start(cut.due() + beats_per_phrase / 2)
    :phrase_restarter => 100 * phrase_start(cut.due())
    :phrase_skipper => 100 * phrase_start(cut.due() + beats_per_phrase - 1)
  }
}

fn phrase_start(beat: Int) -> Int { beat / beats_per_phrase * beats_per_phrase }
