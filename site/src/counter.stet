// What the boombox's tape counter reads.
import ./cut { Cut }
import ./deck { Track }
import ./tune { beats_per_phrase }

// The song's place once `heard` whole beats of a track have gone by, or none if it must be hidden.
pub fn reading(track: Track, cut: Cut, heard: Int, is_answered: Bool) -> Int? {
  match track {
    :song => heard
    :phrase(phrase) => phrase * beats_per_phrase + heard
    :from_mark(beat) => beat + heard
    :parked(beat) => beat
    :comeback => cut.gap.returns + heard
    :uncovered => place_in_take(cut, heard)
    :interrupted | :until_silence => {
      // A number would keep count while he talks, and afterward it would give the answer away.
      is_shown = heard < cut.gap.leaves or (is_answered and heard >= cut.due())
      if is_shown { place_in_take(cut, heard) } else { none }
    }
  }
}

fn place_in_take(cut: Cut, heard: Int) -> Int {
  if heard < cut.due() { heard } else { heard + cut.jump() }
}
