// A tape is a song and two games. Side A has ten takes with ever longer interruptions, and side B
// has eight long ones, after which the song always carries on.
import json { Json }
import random { Rng }
import ./composer { compose }
import ./cut { Cut, Gap, Outcome, fair_gaps, returns_unmistakably }
import ./song { Song, SongNumber }
import ./tune { beats_per_phrase, song_beats }

// A rung's gap is within a beat of its length. Half of the long ones end at the start of a phrase,
// which is where a head that jumps to phrases gives itself away.
data Rung { length: Int, ends_on_phrase: Bool = false }

const ladder: List<Rung> = [
  Rung { length: 6 },
  Rung { length: 7 },
  Rung { length: 10, ends_on_phrase: true },
  Rung { length: 11 },
  Rung { length: 12, ends_on_phrase: true },
  Rung { length: 14 },
  Rung { length: 15, ends_on_phrase: true },
  Rung { length: 16 },
  Rung { length: 18, ends_on_phrase: true },
  Rung { length: 21 },
]

pub const answers_per_tape = ladder.size
pub const marks_per_tape = 8

pub table Side | label: Str | takes: Int {
  a            | "A"        | answers_per_tape
  b            | "B"        | marks_per_tape
}

pub Side is Json

pub fn Side.other(self) -> Side {
  if self == :a { :b } else { :a }
}

pub data TapeSide { number: SongNumber, side: Side }
pub TapeSide is Json

const shortest_b_talk = 12
const most_due_on_phrase = 2

// Wherever he cuts in on side B, the song could be due at any of this many beats, or more.
const fewest_possible_dues = 4

// These are each side's takes. On side B he talks for the whole of each gap.
pub type Tape {
  pub readonly song: Song,
  pub readonly a_cuts: List<Cut>,
  pub readonly b_gaps: List<Gap>,
}
  claim @a_cuts.size == answers_per_tape
  claim every cut in @a_cuts { returns_unmistakably(@song.tune, cut.gap) }
  // A jump is 2 or 3 beats, and the song would never have ended while he was talking.
  claim every cut in @a_cuts { cut.jump().abs() is 0 | 2 | 3 and cut.due() <= song_beats }
  // The first two takes warm up, and the other eight lose more than a phrase, as the report needs.
  claim every i, cut in @a_cuts { (cut.gap.length() > beats_per_phrase) == (i >= 2) }
  claim @b_gaps.size == 8
  claim every gap in @b_gaps { returns_unmistakably(@song.tune, gap) }
  claim every gap in @b_gaps { gap.returns - gap.leaves >= 12 }
  claim every later in 0..@b_gaps.size {
    every earlier in 0..later { @b_gaps[earlier] != @b_gaps[later] }
  }
  claim @b_gaps.count(gap => gap.returns % 8 == 0) <= 2

// The same number always gives the same tape, so that friends can compare their scores.
pub fn Tape.new(number: SongNumber) -> Tape {
  song = compose(number)
  gaps = fair_gaps(song.tune)
  var rng = random.stream(number, 1), cuts = List<Cut>()
  for rung in ladder { cuts.push(deal_a_cut(edit rng, gaps, rung)) }
  Tape { song, a_cuts: cuts, b_gaps: deal_side_b(number, gaps) }
}

pub fn Tape.cut_for(self, side: Side, take_index: Int) -> Cut {
  claim returns_unmistakably(@song.tune, result.gap)
  claim if side == :a { result == @a_cuts[take_index] }
  claim if side == :b { result.gap == @b_gaps[take_index] and result.jump() == 0 }

  match side {
    :a => @a_cuts[take_index]
    :b => Cut { gap: @b_gaps[take_index], talk: @b_gaps[take_index].length() }
  }
}

// Each outcome is drawn afresh, so earlier answers say nothing about the next.
fn deal_a_cut(edit rng: Rng, gaps: [Gap], rung: Rung) -> Cut {
  claim gaps.has(result.gap) and rung.suits(result.gap)
  claim result.jump().abs() is 0 | 2 | 3

  suitable = gaps.filter(gap => rung.suits(gap))
  gap = suitable[rng.below(suitable.size)]
  gap.cut(Outcome.all[rng.below(Outcome.all.size)], 2 + rng.below(2))
}

fn Rung.suits(self, gap: Gap) -> Bool {
  (gap.length() - @length).abs() <= 1 and gap.ends_on_phrase() == @ends_on_phrase
}

fn deal_side_b(number: SongNumber, gaps: [Gap]) -> List<Gap> {
  claim result.size == marks_per_tape and suit_side_b(gaps, result)

  var rng = random.stream(number, 2), dealt = List<Gap>()
  for i in 0..marks_per_tape {
    invariant dealt.size == i and suit_side_b(gaps, dealt)

    choices = next_b_gaps(gaps, dealt)
    dealt.push(choices[rng.below(choices.size)])
  }

  dealt
}

spec fn suit_side_b(gaps: [Gap], dealt: [Gap]) -> Bool {
  dealt.count(gap => gap.returns % 8 == 0) <= most_due_on_phrase
    and every gap in dealt { gaps.has(gap) and gap.length() >= shortest_b_talk }
    and every later in 0..dealt.size {
      every earlier in 0..later { dealt[earlier] != dealt[later] }
    }
}

// The player sees where he cut in, and a late cut leaves room for only one or two long gaps. That
// would give away where the song was due, so he cuts in only where several are still open.
fn next_b_gaps(gaps: [Gap], dealt: [Gap]) -> List<Gap> {
  claim every gap in result {
    gaps.has(gap)
      and gap.length() >= shortest_b_talk
      and not dealt.has(gap)
      and (not gap.ends_on_phrase() or dealt.count(it => it.returns % 8 == 0) < most_due_on_phrase)
  }

  claim every gap in result { result.count(other => other.leaves == gap.leaves) >= 4 }

  may_end_on_phrase = dealt.count(gap => gap.ends_on_phrase()) < most_due_on_phrase
  open = gaps.filter(gap => {
    gap.length() >= shortest_b_talk
      and not dealt.has(gap)
      and (may_end_on_phrase or not gap.ends_on_phrase())
  })

  open.filter(gap => open.count(other => other.leaves == gap.leaves) >= fewest_possible_dues)
}
