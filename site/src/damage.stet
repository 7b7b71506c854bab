// Reads a saved shelf a tape at a time, so that damage to one tape costs no other.
import json { Json, RawJson }
import ./shelf { Shelf, ShelvedTape }
import ./song { SongNumber }
import ./tape { Tape, TapeSide }

pub type Loss = tapes(Size) | whole_shelf

// What can be read of a shelf, and what can't.
pub data Salvage { shelf: Shelf = Shelf {}, loss: Loss? = none }

data SplitShelf { tapes: List<RawJson>, answered_last: RawJson? = none }
SplitShelf is Json

pub fn salvage(text: Str) -> Salvage {
  split = json.try_decode<SplitShelf>(text) else return Salvage { loss: :whole_shelf }
  entries = split.tapes.map(entry => read_entry(entry.text()))
  (tapes, loss) = shelve(entries)

  // A shelf from before side B doesn't say which side was answered last, so its last tape stands
  // in. Either way there's no guess if that part is damaged.
  answered_last = if split.answered_last is some(said) {
    json.try_decode<TapeSide>(said.text())
  } else if entries.last() is some(some(_)) {
    tapes.keys().last().map(number => TapeSide { number, side: :a })
  } else {
    none
  }

  Salvage { shelf: Shelf { tapes, answered_last }, loss }
}

// The shelf, if nothing in the text is damaged.
pub fn read_whole(text: Str) -> Shelf? {
  if salvage(text).loss is none { json.try_decode<Shelf>(text) } else { none }
}

data Entry { number: SongNumber, tape: ShelvedTape }

fn read_entry(text: Str) -> Entry? {
  (number, tape) = try json.try_decode<(SongNumber, ShelvedTape)>(text)
  if tape.marks.is_empty() and has_lost_marks(text) { return none }
  Entry { number, tape }
}

// Marks read as empty if they're null or their name is damaged. A tape from before side B has none
// either, but that has only a title and answers.
fn has_lost_marks(entry: Str) -> Bool {
  (_, fields) = json.try_decode<(Int, Map<Text, RawJson>)>(entry) else return true
  if fields.get("marks") is some(marks) { marks.text() == "null" } else { fields.size > 2 }
}

// An entry is none if it couldn't be read.
fn shelve(entries: [Entry?]) -> (Map<SongNumber, ShelvedTape>, Loss?) {
  // A tape that can be read stays just as it was, unless another has its number.
  claim every i, entry in entries {
    if entry is some(it) and is_alone(entries, i) { result.0.get(it.number) == it.tape }
  }

  // Every entry is either on the shelf or counted as lost.
  claim match result.1 {
    none => result.0.size == entries.size
    some(:tapes(lost)) => lost > 0 and result.0.size + lost == entries.size
    some(:whole_shelf) => false
  }

  var tapes = Map<SongNumber, ShelvedTape>()
  for at, entry in entries {
    invariant tapes.size <= at
    invariant every i in 0..at {
      if entries[i] is some(it) and is_alone(entries, i) { tapes.get(it.number) == it.tape }
    }

    invariant every number, _ in tapes {
      any i in 0..at { entries[i]?.number == number }
    }

    Entry { number, tape } = entry else continue

    // A damaged number may be another tape's, and mustn't push that tape off the shelf.
    if tapes.get(number) is some(earlier) and is_own(number, earlier) { continue }
    tapes[number] = tape
  }

  lost = entries.size - tapes.size
  (tapes, if lost > 0 { :tapes(lost) } else { none })
}

spec fn is_alone(entries: [Entry?], at: Size) -> Bool {
  every other in 0..entries.size { other == at or entries[other]?.number != entries[at]?.number }
}

// Whether this has the title and the takes that its number always gives.
fn is_own(number: SongNumber, shelved: ShelvedTape) -> Bool {
  tape = Tape(number)
  shelved.title == tape.song.title
    and shelved.answers.map(answer => answer.cut) == tape.a_cuts[..shelved.answers.size]
    and shelved.marks.map(mark => mark.gap) == tape.b_gaps[..shelved.marks.size]
}
