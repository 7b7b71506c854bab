import widgets/dialog
import ./address
import ./drift
import ./game
import ./habits
import ./saved
import ./screens
import ./shelf { ShelvedTape }
import ./song { SongNumber }
import ./tape { Side, TapeSide }
import ./wording

pub view ShelfView() {
  (a_sides, b_sides) = (saved.shelved.finished_tapes(:a), saved.shelved.finished_tapes(:b))

  <section class="shelf dark" aria-label="Your shelf">
    <header>
      <h2>"Your shelf"</h2>
      <button class="ghost small" on.click={await clear_if_sure()}>"Clear the shelf"</button>
    </header>
    if a_sides.size > 1 {
      verdict = habits.verdict(a_sides.flat_map(tape => tape.answers))
      <Pooled side={:a} count={a_sides.size} headline={wording.habit_headline(verdict)}/>
    }

    if b_sides.size > 1 {
      verdict = drift.verdict(b_sides.flat_map(tape => tape.marks))
      <Pooled side={:b} count={b_sides.size} headline={wording.drift_headline(verdict)}/>
    }

    if a_sides.size <= 1 and b_sides.size <= 1 {
      <p>
        "One tape is only a hint. Finish the same side of two or more, and they'll be read together here."
      </p>
    }
    <ul>
      for number, tape in saved.shelved.tapes { <Spine number={number} tape={tape}/> }
    </ul>
  </section>
}

view Pooled(side: Side, count: Int, headline: Str) {
  <p>
    <strong>"Side {side.label}. "</strong>
    <span>"Over {count} finished tapes, {headline.lower_ascii()}."</span>
  </p>
}

view Spine(number: SongNumber, tape: ShelvedTape) {
  <li style.border-color="hsl({number * 47 % 360} 55% 52%)">
    <div class="label">
      <span class="title">{tape.title}</span>
      <span class="tape-label">"Tape {number}"</span>
    </div>
    for side in Side.all {
      shelved = TapeSide { number, side }
      <a href={address.link_to(shelved)} aria-current={if shelved == address.loaded { "page" }}>
        <span>
          <span class="sr-only">"{tape.title}, Tape {number}, "</span>"Side {side.label} "
        </span>
        if tape.takes_done(side) == 0 {
          <em>"Not begun"</em>
        } else {
          <small>{standing(tape, side)}</small>
        }
      </a>
    }
  </li>
}

fn standing(tape: ShelvedTape, side: Side) -> Text {
  score = "{habits.score(tape.answers)} of {tape.answers.size}"
  match (side, tape.is_finished(side)) {
    (:a, true) => score
    (:a, false) => "{score} so far"
    (:b, true) => wording.describe_verdict(drift.verdict(tape.marks))
    (:b, false) => "{tape.marks.size} of {side.takes} marked"
  }
}

fn clear_if_sure() {
  is_sure = await dialog.confirm(
    "Clear the shelf?",
    detail: "Your answers on both sides of every tape will be erased.",
    accept: "Erase them",
    is_destructive: true,
  )
  if is_sure { screens.clear_shelf() }
}
