// Where a track has got to in the song, and what the boombox's tape counter reads.
import ./babble { Babble }
import ./cut { Cut }
import ./deck { Track }
import ./recording { Master }
import ./tune { beats_per_phrase }

// The beat of the song at which a track begins. The counter and the playheads both go on from this.
pub fn first_beat(track: Track, cut: Cut) -> Int {
  match track {
    :song | :interrupted | :until_silence | :uncovered => 0
    :phrase(phrase) => phrase * beats_per_phrase
    :from_mark(beat) => beat
    :comeback => cut.gap.returns
  }
}

// The song's place once `heard` whole beats of a track have gone by, or none if it must be hidden.
pub fn reading(track: Track, cut: Cut, heard: Int, has_ended: Bool, is_answered: Bool) -> Int? {
  spec is_take = track is :interrupted | :until_silence
  spec has_cut_in = is_take and heard >= cut.gap.leaves

  // There's no number while he talks, or after that until the answer. At any other time there is.
  claim (result is none) == (has_cut_in and (heard < cut.gap.leaves + cut.talk or not is_answered))

  // A take counts on from the song's start, and then from where the song came back.
  claim if (is_take or track == :uncovered) and result is some(place) {
    place == if heard < cut.due() { heard } else { cut.gap.returns + heard - cut.due() }
  }

  // Any other sound counts on from its own start, and a mark's goes back there when it ends.
  claim match track {
    :song => result == heard
    :phrase(phrase) => result == 8 * phrase + heard
    :from_mark(beat) => result == if has_ended { beat } else { beat + heard }
    :comeback => result == cut.gap.returns + heard
    :interrupted | :until_silence | :uncovered => true
  }

  match track {
    :from_mark(_) if has_ended => first_beat(track, cut)
    :song | :phrase(_) | :from_mark(_) | :comeback => first_beat(track, cut) + heard
    :uncovered => place_in_take(cut, heard)
    :interrupted | :until_silence => {
      // A number would keep count while he talks, and afterward it would give the answer away.
      is_shown = heard < cut.gap.leaves or (is_answered and heard >= cut.due())
      if is_shown { place_in_take(cut, heard) } else { none }
    }
  }
}

fn place_in_take(cut: Cut, heard: Int) -> Int {
  if heard < cut.due() { heard } else { heard + cut.jump() }
}

// Until they're answered, two takes with the same cut-in read alike at every moment. So the counter
// tells nothing of how long he talks, where the song was due or where it came back.
pub proof fn gives_nothing_away(track: Track, one: Cut, other: Cut, heard: Int, has_ended: Bool) {
  require track is :interrupted | :until_silence | :from_mark(_)
  require one.gap.leaves == other.gap.leaves
  claim reading(track, one, heard, has_ended, false)
    == reading(track, other, heard, has_ended, false)
}

// Whenever a take on side A has a number, the sample that's sounding is from that beat of the song.
pub proof fn names_the_beat_heard(
  master: Master,
  cut: Cut,
  babble: Babble,
  heard: Size,
  into: Size,
  has_ended: Bool,
) {
  require into < master.beat_size and heard < cut.due() + 6
  claim if reading(:interrupted, cut, heard, has_ended, true) is some(place) {
    0 <= place < 32
      and identical(
        master.record_interrupted(cut, babble)[heard * master.beat_size + into],
        master.samples[place * master.beat_size + into],
      )
  }
}
