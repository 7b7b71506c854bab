// Finds a player's habit from their answers on side A, by which imaginary head answers as they do.
import json { Json }
import ./cut { Cut, Outcome }
import ./heads { Habit, Head, heads_with }
import ./tune { beats_per_phrase }

// This many long takes are needed for a verdict, and one tape has them.
const fewest_takes = 8

pub data Answer { cut: Cut, said: Outcome }
pub Answer is Json

pub fn Answer.is_right(self) -> Bool {
  spec missing = @cut.gap.returns - @cut.gap.leaves
  claim result == match @said {
    :back => missing < @cut.talk
    :faithful => missing == @cut.talk
    :ahead => missing > @cut.talk
  }

  @said == @cut.outcome()
}

// A head needs more than a phrase to drift in.
pub fn Answer.is_long(self) -> Bool { @cut.gap.length() > beats_per_phrase }

pub fn score(answers: [Answer]) -> Int { answers.count(answer => answer.is_right()) }

// Of the heads with some habit, the one that would have given the most of the player's answers.
pub data Fit { head: Head, matches: Int }

pub fn fit(habit: Habit, answers: [Answer]) -> Fit {
  claim result.matches <= answers.count(answer => answer.is_long())

  fits = heads_with(habit).map(head => Fit { head, matches: count_matches(head, answers) })
  fits.min_by(it => -it.matches) else panic("every habit has a head")
}

fn count_matches(head: Head, answers: [Answer]) -> Int {
  claim result <= answers.count(answer => answer.is_long())

  answers.count(answer => answer.is_long() and head.answer(answer.cut) == answer.said)
}

// Returns none if there are too few answers, if no habit accounts for two thirds of them, or if two
// habits are too close to tell apart.
pub fn verdict(answers: [Answer]) -> Habit? {
  // A player who was always right is never told that their head drifts.
  claim if answers.all(answer => answer.is_right()) { result is none or result == :steady }

  // After a whole tape they're told that it keeps time, and one slip doesn't change that.
  claim if answers.count(answer => answer.is_long()) >= 8 and slips(answers) <= 1 {
    result == :steady
  }

  // The verdict never goes against the meters beside it by more than one slip.
  claim if result is some(habit) {
    every other: Habit {
      fit(other, answers).matches <= fit(habit, answers).matches + 1
    }
  }

  // Nor is it withheld when they're clear.
  claim every habit: Habit {
    if is_clear(habit, answers) { result == habit }
  }

  proof steady_head_misses_only_slips(answers)
  prove fit(:steady, answers).matches == count_matches(:paced(100), answers)
  long_takes = answers.count(answer => answer.is_long())
  if long_takes < fewest_takes { return none }
  drifts = [Habit.fast, Habit.slow, Habit.phrase]
  for i, habit in drifts {
    invariant every earlier in 0..i { not is_clear(drifts[earlier], answers) }

    if 3 * fit(habit, answers).matches >= 2 * long_takes and stands_out(habit, answers) {
      return habit
    }
  }

  prove not (is_clear(drifts[0], answers)
    or is_clear(drifts[1], answers)
    or is_clear(drifts[2], answers))

  // Two habits may beat keeping time, though neither stands out from the other.
  if Habit.all.any(habit => beats_keeping_time(habit, answers)) { return none }
  if 3 * fit(:steady, answers).matches >= 2 * long_takes { :steady } else { none }
}

// The habit explains two thirds of eight or more long takes, and two more than any other does.
spec fn is_clear(habit: Habit, answers: [Answer]) -> Bool {
  long_takes = answers.count(answer => answer.is_long())
  matches = fit(habit, answers).matches
  long_takes >= 8
    and 3 * matches >= 2 * long_takes
    and every other: Habit { other == habit or fit(other, answers).matches + 2 <= matches }
}

spec fn slips(answers: [Answer]) -> Int {
  answers.count(answer => answer.is_long() and not answer.is_right())
}

proof fn steady_head_misses_only_slips(answers: [Answer]) {
  claim count_matches(:paced(100), answers) + slips(answers)
    == answers.count(answer => answer.is_long())

  if answers.size > 0 { steady_head_misses_only_slips(answers[..answers.size - 1]) }
}

// One slip is no habit, so it takes two answers.
fn beats_keeping_time(habit: Habit, answers: [Answer]) -> Bool {
  claim if result { slips(answers) >= 2 }

  proof steady_head_misses_only_slips(answers)
  fit(habit, answers).matches >= count_matches(:paced(100), answers) + 2
}

fn stands_out(habit: Habit, answers: [Answer]) -> Bool {
  claim if habit != :steady and is_clear(habit, answers) { result }

  Fit { head, matches } = fit(habit, answers)

  // A head that only ever jumps one way is much like a slow or a fast one, so it has to lead by
  // more.
  lead = if head is :phrase_restarter | :phrase_skipper { 2 } else { 1 }
  beats_keeping_time(habit, answers)
    and Habit.all.all(other => other == habit or fit(other, answers).matches + lead <= matches)
}
