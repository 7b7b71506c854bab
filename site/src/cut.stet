// Where the announcer cuts into a song, for how long, and where the song comes back.
import json { Json }
import ./tune { Tune, beats_per_phrase, song_beats, sound_alike, telltale_notes, ticks_per_beat }

// The player always hears a bar before the announcer, to pick up the pulse.
pub const lead_in_beats = 4

// The music always comes back for this long, so that its length gives nothing away.
pub const return_beats = 6

// This is longer than any jump, so the announcer always has time to say something.
const shortest_gap = 4

pub table Outcome | label: Str {
  back            | "Slipped back"
  faithful        | "Carried on"
  ahead           | "Skipped ahead"
}

pub Outcome is Json

// Everything about a cut is counted in whole beats, so a jump can't be a part of one.
pub type Beats = Int where 0 <= it <= song_beats
pub type JumpSize = Int where 2 <= it <= 3

// The stretch of the song that's missing from the tape.
pub data Gap { leaves: Beats, returns: Beats }
  where lead_in_beats <= leaves
    and leaves + shortest_gap <= returns
    and returns + return_beats <= song_beats

pub Gap is Json

pub data Cut { gap: Gap, talk: Beats }
pub Cut is Json

pub fn Gap.length(self) -> Int { @returns - @leaves }

pub fn Gap.ends_on_phrase(self) -> Bool { @returns % beats_per_phrase == 0 }

// The beat that the song would have reached, had it played on under the announcer.
pub fn Cut.due(self) -> Int { @gap.leaves + @talk }

// This is positive if the song skipped ahead, and negative if it slipped back.
pub fn Cut.jump(self) -> Int { @gap.returns - @due() }

pub fn Cut.outcome(self) -> Outcome {
  // The song has skipped if more of it is missing than the announcer had time to cover.
  claim (result == :ahead) == (@gap.returns - @gap.leaves > @talk)
  claim (result == :back) == (@gap.returns - @gap.leaves < @talk)

  if @jump() > 0 { :ahead } else if @jump() < 0 { :back } else { :faithful }
}

// The outcome changes only how long the announcer talks. So the music that's heard is the same
// whichever answer is right.
pub fn Gap.cut(self, outcome: Outcome, size: JumpSize) -> Cut {
  claim result.gap == self and result.talk > 0
  claim result.outcome() == outcome
  claim outcome == :faithful or result.jump().abs() == size

  jump = match outcome {
    :back => -size
    :faithful => 0
    :ahead => size
  }

  Cut { gap: self, talk: @length() - jump }
}

// The music comes back on a new note, four whole notes are heard, and their pitches come in that
// order nowhere else in the tune.
pub spec fn returns_unmistakably(tune: Tune, gap: Gap) -> Bool {
  any first in 0..=tune.notes.size - telltale_notes {
    tune.notes[first].start == gap.returns * ticks_per_beat
      and tune.notes[first + telltale_notes - 1].end
        <= (gap.returns + return_beats) * ticks_per_beat
      and every other in 0..=tune.notes.size - telltale_notes {
        other == first or not sound_alike(tune.notes, first, other)
      }
  }
}

// Every gap that begins between two notes, and ends where the tune can be recognized.
pub fn fair_gaps(tune: Tune) -> List<Gap> {
  claim every gap in result { returns_unmistakably(tune, gap) }

  var gaps = List<Gap>()
  for returns in 0..=song_beats - return_beats {
    invariant every gap in gaps { returns_unmistakably(tune, gap) }

    if not tune.can_be_placed(returns, returns + return_beats) { continue }
    for leaves in lead_in_beats..=returns - shortest_gap {
      invariant every gap in gaps { returns_unmistakably(tune, gap) }

      if tune.note_on(leaves) is not none { gaps.push(Gap { leaves, returns }) }
    }
  }

  gaps
}
