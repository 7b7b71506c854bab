// Helpers that build shelves for tests.
import json
import test_tabs { BrowserTab }
import ./cut { Gap }
import ./drift { Mark }
import ./habits { Answer }
import ./heads { Head }
import ./listening { listen }
import ./shelf { Shelf }
import ./song { SongNumber }
import ./tape { Tape }

// A side that has been played from its first take on. With no title, it has its tape's own.
pub data Played {
  number: SongNumber,
  title: Text? = none,
  answers: List<Answer> = [],
  marks: List<Mark> = [],
}

// The first takes of side A. Each is called a slip back, unless there's a head to answer it.
pub fn answered(number: SongNumber, takes: Size, head: Head? = none) -> Played {
  cuts = Tape(number).a_cuts[..takes]
  Played { number, answers: cuts.map(cut => Answer { cut, said: head?.answer(cut) else :back }) }
}

// The first takes of side B, each marked this many beats ahead.
pub fn marked(number: SongNumber, ahead: [Int]) -> Played {
  gaps = Tape(number).b_gaps
  marks = List.filled_by(ahead.size, i => Mark { gap: gaps[i], beat: gaps[i].returns + ahead[i] })
  Played { number, marks }
}

pub fn marked_right(number: SongNumber, takes: Size) -> Played {
  marked(number, List.filled(takes, 0))
}

// Each pair is the beats of talk and the beats ahead. He always cuts in 4 beats into the song.
pub fn marks_for(takes: [(Int, Int)]) -> List<Mark> {
  takes.map(((talk, ahead)) => {
    Mark { gap: Gap { leaves: 4, returns: 4 + talk }, beat: 4 + talk + ahead }
  })
}

// The shelf that the game would keep if these sides were played in this order.
pub fn shelf_with(sides: [Played]) -> Shelf {
  var shelf = Shelf {}
  for side in sides {
    title = side.title else Tape(side.number).song.title
    for i, answer in side.answers { shelf.record(side.number, title, i, :answer(answer)) }
    for i, mark in side.marks { shelf.record(side.number, title, i, :mark(mark)) }
  }

  shelf
}

// Saves that shelf as another tab would, and gives the page time to hear of it.
pub fn store_shelf(tab: BrowserTab, sides: [Played]) {
  tab.store(:unsent, "shelf", json.encode(shelf_with(sides)))
  listen(300ms)
}

// The shelf as the page wrote it before side B. Each answer is "carried on".
pub fn old_shelf(tapes: [(SongNumber, Size)]) -> Text {
  entries = tapes.map(((number, takes)) => {
    given = Tape(number).a_cuts[..takes].map(cut => json.fill(`{"cut":?,"said":"faithful"}`, cut))
    `[` + "{number}" + `,{"title":"Old","answers":[` + given.join(",") + `]}]`
  })

  `{"tapes":[` + entries.join(",") + `]}`
}
