// The tapes that a player has begun, with their answers on side A and their marks on side B.
import json { Json }
import ./drift { Mark }
import ./habits { Answer }
import ./song { SongNumber }
import ./tape { Side, TapeSide, answers_per_tape, marks_per_tape }

pub data ShelvedTape { title: Text, answers: List<Answer>, marks: List<Mark> = [] }
  where answers.size <= answers_per_tape and marks.size <= marks_per_tape

pub ShelvedTape is Json

pub data Shelf { tapes: Map<SongNumber, ShelvedTape> = Map(), answered_last: TapeSide? = none }
pub Shelf is Json

pub fn ShelvedTape.takes_done(self, side: Side) -> Size {
  if side == :a { @answers.size } else { @marks.size }
}

pub fn ShelvedTape.is_finished(self, side: Side) -> Bool { @takes_done(side) == side.takes }

pub fn Shelf.answers_to(self, number: SongNumber) -> List<Answer> {
  @tapes.get(number)?.answers else []
}

pub fn Shelf.marks_on(self, number: SongNumber) -> List<Mark> { @tapes.get(number)?.marks else [] }

// Only the first answer to a take counts, whichever tab it comes from.
pub fn Shelf.record(edit self, number: SongNumber, title: Str, take_index: Int, answer: Answer) {
  spec earlier = old @answers_to(number)
  claim if take_index == earlier.size and take_index < answers_per_tape {
    @answers_to(number) == earlier + [answer] and @answered_last == TapeSide { number, side: :a }
  } else {
    identical(self, old self)
  }

  claim @marks_on(number) == old @marks_on(number)
  claim every other, tape in old @tapes { other == number or @tapes.get(other) == tape }

  answers = @answers_to(number)
  if take_index != answers.size or take_index >= answers_per_tape { return }
  @tapes[number] = ShelvedTape { title, answers: answers + [answer], marks: @marks_on(number) }
  @answered_last = TapeSide { number, side: :a }
}

// Likewise, only the first mark that's confirmed counts.
pub fn Shelf.record_mark(edit self, number: SongNumber, title: Str, take_index: Int, mark: Mark) {
  spec earlier = old @marks_on(number)
  claim if take_index == earlier.size and take_index < marks_per_tape {
    @marks_on(number) == earlier + [mark] and @answered_last == TapeSide { number, side: :b }
  } else {
    identical(self, old self)
  }

  claim @answers_to(number) == old @answers_to(number)
  claim every other, tape in old @tapes { other == number or @tapes.get(other) == tape }

  marks = @marks_on(number)
  if take_index != marks.size or take_index >= marks_per_tape { return }
  @tapes[number] = ShelvedTape { title, answers: @answers_to(number), marks: marks + [mark] }
  @answered_last = TapeSide { number, side: :b }
}

// The side that was answered last, if it still has takes to answer. A shelf from before side B
// knows only which tape is the newest.
pub fn Shelf.unfinished(self) -> TapeSide? {
  last = @answered_last else TapeSide { number: try @tapes.keys().last(), side: :a }
  if (try @tapes.get(last.number)).is_finished(last.side) { none } else { last }
}

pub fn Shelf.finished_tapes(self, side: Side) -> List<ShelvedTape> {
  @tapes.values().filter(tape => tape.is_finished(side))
}
