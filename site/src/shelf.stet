// The tapes that a player has begun, with their answers.
import json { Json }
import ./reading { Answer }
import ./song { SongNumber }
import ./tape { takes_per_tape }

pub data ShelvedTape { title: Text, answers: List<Answer> } where answers.size <= takes_per_tape
pub ShelvedTape is Json

pub data Shelf { tapes: Map<SongNumber, ShelvedTape> = Map() }
pub Shelf is Json

pub fn ShelvedTape.is_finished(self) -> Bool { @answers.size == takes_per_tape }

pub fn Shelf.answers_to(self, number: SongNumber) -> List<Answer> {
  @tapes.get(number)?.answers else []
}

// Only the first answer to a take counts, whichever tab it comes from.
pub fn Shelf.record(edit self, number: SongNumber, title: Str, take_index: Int, answer: Answer) {
  spec earlier = old @answers_to(number)
  claim if take_index == earlier.size and take_index < takes_per_tape {
    @answers_to(number) == earlier + [answer]
  } else {
    identical(self, old self)
  }

  claim every other, tape in old @tapes { other == number or @tapes.get(other) == tape }

  answers = @answers_to(number)
  if take_index != answers.size or take_index >= takes_per_tape { return }
  @tapes[number] = ShelvedTape { title, answers: answers + [answer] }
}

// The newest tape, if it still has takes to answer.
pub fn Shelf.unfinished(self) -> SongNumber? {
  number = try @tapes.keys().last()
  if (try @tapes.get(number)).is_finished() { none } else { number }
}

pub fn Shelf.finished_tapes(self) -> List<ShelvedTape> {
  @tapes.values().filter(tape => tape.is_finished())
}
