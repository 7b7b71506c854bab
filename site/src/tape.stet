// A tape is one game: a song, and ten takes of it with ever longer interruptions.
import random { Rng }
import ./composer { compose }
import ./cut { Cut, Gap, Outcome, fair_gaps, returns_unmistakably }
import ./song { Song, SongNumber }
import ./tune { beats_per_phrase, song_beats }

// A rung's gap is within a beat of its length. Half of the long ones end at the start of a phrase,
// which is where a head that jumps to phrases gives itself away.
data Rung { length: Int, ends_on_phrase: Bool = false }

const ladder: List<Rung> = [
  Rung { length: 6 },
  Rung { length: 7 },
  Rung { length: 10, ends_on_phrase: true },
  Rung { length: 11 },
  Rung { length: 12, ends_on_phrase: true },
  Rung { length: 14 },
  Rung { length: 15, ends_on_phrase: true },
  Rung { length: 16 },
  Rung { length: 18, ends_on_phrase: true },
  Rung { length: 21 },
]

pub const takes_per_tape = ladder.size

pub type Tape { pub readonly song: Song, pub readonly cuts: List<Cut> }
  claim @cuts.size == takes_per_tape
  claim every cut in @cuts { returns_unmistakably(@song.tune, cut.gap) }
  // A jump is 2 or 3 beats, and the song would never have ended while he was talking.
  claim every cut in @cuts { cut.jump().abs() is 0 | 2 | 3 and cut.due() <= song_beats }
  // The first two takes warm up, and the other eight lose more than a phrase, as the report needs.
  claim every i, cut in @cuts { (cut.gap.length() > beats_per_phrase) == (i >= 2) }

// The same number always gives the same tape, so that friends can compare their scores.
pub fn Tape.new(number: SongNumber) -> Tape {
  song = compose(number)
  gaps = fair_gaps(song.tune)
  var rng = random.stream(number, 1), cuts = List<Cut>()
  for rung in ladder { cuts.push(deal(edit rng, gaps, rung)) }
  Tape { song, cuts }
}

// Each outcome is drawn afresh, so earlier answers say nothing about the next.
fn deal(edit rng: Rng, gaps: [Gap], rung: Rung) -> Cut {
  claim gaps.has(result.gap) and rung.suits(result.gap)
  claim result.jump().abs() is 0 | 2 | 3

  suitable = gaps.filter(gap => rung.suits(gap))
  gap = suitable[rng.below(suitable.size)]
  gap.cut(Outcome.all[rng.below(Outcome.all.size)], 2 + rng.below(2))
}

fn Rung.suits(self, gap: Gap) -> Bool {
  (gap.length() - @length).abs() <= 1 and gap.ends_on_phrase() == @ends_on_phrase
}
