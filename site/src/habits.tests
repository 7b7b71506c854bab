import random
import ./cut { Gap }
import ./tape { Tape }

// The verdicts that a player who answers in this way gets from a hundred tapes.
fn verdicts_for(say: fn(Cut) -> Outcome) -> List<Habit?> {
  List.filled_by(100, i => verdict(Tape(i + 1).a_cuts.map(cut => Answer { cut, said: say(cut) })))
}

test "one tape usually finds a head's habit, and never gives it another fault" {
  (head, habit) = each(
    (Head.paced(100), Habit.steady),
    (Head.paced(115), Habit.fast),
    (Head.paced(135), Habit.fast),
    (Head.paced(85), Habit.slow),
    (Head.paced(65), Habit.slow),
    (Head.phrase_jumper, Habit.phrase),
  )
  verdicts = verdicts_for(cut => head.answer(cut))
  expect verdicts.count(it => it == habit) >= 90
  expect verdicts.all(it => it == habit or it == :steady or it is none)
}

// The verdicts from twenty shelves of five tapes, for a player who has got to the beat `place` when
// the song returns. Such a player shares no code with the imaginary heads.
fn shelf_verdicts(place: fn(Cut) -> F64) -> List<Habit?> {
  var answers = List<Answer>()
  for number in 1..=100 {
    for cut in Tape(number).a_cuts {
      surprise = F64(cut.gap.returns) - place(cut)
      said: Outcome = if surprise.abs() < 1.0 {
        :faithful
      } else if surprise > 0.0 {
        :ahead
      } else {
        :back
      }

      answers.push(Answer { cut, said })
    }
  }

  answers.chunks(50).map(shelf => verdict(shelf))
}

// This head goes back to the start of its phrase if it's fewer than `turn` beats in, and otherwise
// on to the next. So at 1 it always goes on, and at 8 it always goes back.
test "a head that jumps to the start of a phrase is found out, whichever way it jumps" {
  turn = each(1..=8)
  verdicts = shelf_verdicts(cut => {
    due = cut.gap.leaves + cut.talk
    F64(due - due % 8 + (if due % 8 < turn { 0 } else { 8 }))
  })

  expect verdicts.count(it => it == :phrase) == 20
}

test "a head that's a tenth or more too fast or too slow is found out, at any pace" {
  percent = each(10..=50)
  (sign, habit) = each((1, Habit.fast), (-1, Habit.slow))
  verdicts =
    shelf_verdicts(cut => F64(cut.gap.leaves) + F64(cut.talk * (100 + sign * percent)) / 100.0)
  expect verdicts.count(it => it == habit) == 20
}

test "guessing seldom gets a verdict" {
  var rng = random.new(1)
  expect verdicts_for(_ => Outcome.all[rng.below(3)]).count(it => it is none) >= 85
  expect verdicts_for(_ => :faithful).count(it => it is none) >= 85
}

fn faithful_takes(called_back: Size, called_right: Size) -> List<Answer> {
  cut = Gap { leaves: 4, returns: 16 }.cut(:faithful, 2)
  List.filled(called_back, Answer { cut, said: :back })
    + List.filled(called_right, Answer { cut, said: :faithful })
}

test "a verdict needs eight long takes, and two thirds of them to agree" {
  expect verdict([]) is none
  expect verdict(faithful_takes(7, 0)) is none
  expect verdict(faithful_takes(6, 2)) == :fast
  expect verdict(faithful_takes(5, 3)) is none
  expect verdict(faithful_takes(2, 6)) == :steady
}

test "of paces that fit equally well, the mildest is given" {
  expect fit(:fast, faithful_takes(6, 2)) == Fit { head: :paced(110), matches: 6 }
}

test "short takes count toward the score, but not toward the verdict" {
  short = Answer { cut: Gap { leaves: 4, returns: 12 }.cut(:back, 2), said: :back }
  answers = List.filled(8, short)
  expect score(answers) == 8 and verdict(answers) is none and fit(:steady, answers).matches == 0
}

test "one slip is no habit, but two are" {
  caught = Answer { cut: Gap { leaves: 4, returns: 16 }.cut(:back, 2), said: :back }
  expect verdict(List.filled(7, caught) + faithful_takes(1, 0)) == :steady
  expect verdict(List.filled(6, caught) + faithful_takes(2, 0)) == :fast
}

test "a player whom two habits explain equally well isn't told that their head keeps time" {
  caught = Answer { cut: Gap { leaves: 4, returns: 22 }.cut(:back, 2), said: :back }
  missed = Answer { cut: Gap { leaves: 4, returns: 16 }.cut(:ahead, 2), said: :faithful }
  answers = List.filled(6, caught) + List.filled(2, missed)
  expect [Habit.steady, Habit.fast, Habit.phrase].map(it => fit(it, answers).matches) == [6, 8, 8]
  expect verdict(answers) is none
}
