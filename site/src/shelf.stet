// The tapes that a player has begun, with their answers on side A and their marks on side B.
import json { Json }
import ./drift { Mark }
import ./habits { Answer }
import ./song { SongNumber }
import ./tape { Side, TapeSide, answers_per_tape, marks_per_tape }

pub data ShelvedTape { title: Text, answers: List<Answer>, marks: List<Mark> = [] }
  where answers.size <= answers_per_tape and marks.size <= marks_per_tape

pub ShelvedTape is Json

pub data Shelf { tapes: Map<SongNumber, ShelvedTape> = Map(), answered_last: TapeSide? = none }
pub Shelf is Json

pub fn ShelvedTape.takes_done(self, side: Side) -> Size {
  if side == :a { @answers.size } else { @marks.size }
}

pub fn ShelvedTape.is_finished(self, side: Side) -> Bool { @takes_done(side) == side.takes }

// A tape that isn't on the shelf has nothing on either side.
pub fn Shelf.tape(self, number: SongNumber) -> ShelvedTape {
  @tapes.get(number) else ShelvedTape { title: "", answers: [] }
}

// What a player gives for a take: an answer on side A, or a confirmed mark on side B.
pub type Response = answer(Answer) | mark(Mark)

// Only the first response to a take counts, whichever tab it comes from.
pub fn Shelf.record(edit self, number: SongNumber, title: Str, take_index: Int, given: Response) {
  spec earlier = old @tape(number)
  claim match given {
    :answer(answer) if take_index == earlier.answers.size and take_index < answers_per_tape => {
      @tape(number) == ShelvedTape { ..earlier, title, answers: earlier.answers + [answer] }
        and @answered_last == TapeSide { number, side: :a }
    }
    :mark(mark) if take_index == earlier.marks.size and take_index < marks_per_tape => {
      @tape(number) == ShelvedTape { ..earlier, title, marks: earlier.marks + [mark] }
        and @answered_last == TapeSide { number, side: :b }
    }
    else => identical(self, old self)
  }

  claim every other, tape in old @tapes { other == number or @tapes.get(other) == tape }

  side: Side = if given is :answer(_) { :a } else { :b }
  shelved = @tape(number)
  if take_index != shelved.takes_done(side) or shelved.is_finished(side) { return }
  var answers = shelved.answers, marks = shelved.marks
  match given {
    :answer(answer) => answers.push(answer)
    :mark(mark) => marks.push(mark)
  }

  @tapes[number] = ShelvedTape { title, answers, marks }
  @answered_last = TapeSide { number, side }
}

// An address with no tape reopens the side that was answered last, unless it's finished or lost.
pub fn Shelf.side_to_reopen(self) -> TapeSide? {
  last = try @answered_last
  if (try @tapes.get(last.number)).is_finished(last.side) { none } else { last }
}

pub fn Shelf.finished_tapes(self, side: Side) -> List<ShelvedTape> {
  @tapes.values().filter(tape => tape.is_finished(side))
}
