// Finds how far the tune drifts in a player's head, from where they marked it on side B.
import json { Json }
import ./cut { Beats, Gap }
import ./heads { Habit }
import ./tape { Tape }
import ./tune { beats_per_phrase }

// In points of drift.
const widest_span = 15
const steady_limit = 3

// He talked for the whole gap, and `beat` is how far into the song the player's head had got.
pub data Mark { gap: Gap, beat: Beats } where gap.leaves <= beat
pub Mark is Json

// This is negative if the mark is behind.
pub fn Mark.beats_ahead(self) -> Int { @beat - @gap.returns }

// The beats ahead, as a percentage of the beats of talk.
pub fn Mark.drift(self) -> Int {
  claim rounds_to(100 * (@beat - @gap.returns), @gap.returns - @gap.leaves, result)

  divide_rounding(100 * @beats_ahead(), @gap.length())
}

// The song's end counts too, since it's where a fifth phrase would start.
pub fn Mark.is_on_phrase(self) -> Bool {
  claim result == (@beat is 8 | 16 | 24 | 32)

  @beat % beats_per_phrase == 0
}

// Whether `whole` is the nearest whole number to a fraction, with halves going away from zero.
spec fn rounds_to(top: Int, bottom: Int, whole: Int) -> Bool {
  if top >= 0 {
    (2 * whole - 1) * bottom <= 2 * top < (2 * whole + 1) * bottom
  } else {
    (2 * whole - 1) * bottom < 2 * top <= (2 * whole + 1) * bottom
  }
}

fn divide_rounding(top: Int, bottom: Int) -> Int {
  require bottom > 0
  claim rounds_to(top, bottom, result)

  size = (2 * top.abs() + bottom) / (2 * bottom)
  if top < 0 { -size } else { size }
}

// How many drifts are dropped at each end.
fn dropped_count(marks: [Mark]) -> Size { marks.size / 4 }

// The middle half of the drifts, from the lowest to the highest.
fn kept_drifts(marks: [Mark]) -> List<Int> {
  claim result.size == marks.size - 2 * (marks.size / 4)
  claim every i in 1..result.size { result[i - 1] <= result[i] }
  claim if marks.all(mark => mark.beat >= mark.gap.returns) { result.all(it => it >= 0) }
  claim if marks.all(mark => mark.beat <= mark.gap.returns) { result.all(it => it <= 0) }

  drifts = marks.map(mark => mark.drift()).sorted()
  drifts[dropped_count(marks)..drifts.size - dropped_count(marks)]
}

pub data RankedDrift { take_number: Int, drift: Int, is_dropped: Bool }

// Every take's drift, from the lowest to the highest.
pub fn ranked_drifts(marks: [Mark]) -> List<RankedDrift> {
  order = List.filled_by(marks.size, i => i).sorted_by(i => marks[i].drift())
  dropped = dropped_count(marks)
  List.filled_by(order.size, rank => RankedDrift {
    take_number: order[rank] + 1,
    drift: marks[order[rank]].drift(),
    is_dropped: rank < dropped or rank >= order.size - dropped,
  })
}

pub type Verdict = phrase | scattered | steady | fast(percent: Int) | slow(percent: Int)

pub fn Verdict.habit(self) -> Habit? {
  match self {
    :phrase => :phrase
    :scattered => none
    :steady => :steady
    :fast(_) => :fast
    :slow(_) => :slow
  }
}

pub fn verdict(marks: [Mark]) -> Verdict {
  require marks.size > 0

  claim (result == :phrase) == (4 * marks.count(mark => mark.beat % 8 == 0) >= 3 * marks.size)
  claim result == :phrase or result == judge(kept_drifts(marks))

  // Right marks keep time, unless three quarters of the takes were due on a phrase.
  claim if marks.all(mark => mark.beat == mark.gap.returns) {
    result == :steady or 4 * marks.count(mark => mark.gap.returns % 8 == 0) >= 3 * marks.size
  }

  // One who's never behind isn't called slow, nor one who's never ahead fast.
  claim if marks.all(mark => mark.beat >= mark.gap.returns) { result is not :slow(_) }
  claim if marks.all(mark => mark.beat <= mark.gap.returns) { result is not :fast(_) }

  if 4 * marks.count(mark => mark.is_on_phrase()) >= 3 * marks.size { return :phrase }
  judge(kept_drifts(marks))
}

fn judge(kept: [Int]) -> Verdict {
  require kept.size > 0
  spec span = kept[kept.size - 1] - kept[0]
  claim match result {
    :phrase => false
    :scattered => span > 15
    :steady => span <= 15 and -7 * kept.size < 2 * kept.sum() < 7 * kept.size
    :fast(percent) => span <= 15 and percent > 3 and rounds_to(kept.sum(), kept.size, percent)
    :slow(percent) => span <= 15 and percent > 3 and rounds_to(kept.sum(), kept.size, -percent)
  }

  if kept[kept.size - 1] - kept[0] > widest_span { return :scattered }
  mean = divide_rounding(kept.sum(), kept.size)
  if mean > steady_limit {
    :fast(mean)
  } else if mean < -steady_limit {
    :slow(-mean)
  } else {
    :steady
  }
}

// No tape has so many takes due on a phrase that right marks could be taken for jumps.
pub proof fn right_marks_keep_time(tape: Tape, marks: [Mark]) {
  require marks.map(mark => mark.gap) == tape.b_gaps
  require marks.all(mark => mark.beat == mark.gap.returns)
  claim verdict(marks) == :steady
}
