import widgets/dialog
import ./game
import ./reading
import ./shelf { ShelvedTape }
import ./wording

pub view ShelfView() {
  finished = game.shelved.finished_tapes(:a)

  <section class="shelf dark" aria-label="Your shelf">
    <header>
      <h2>"Your shelf"</h2>
      <button class="ghost small" on.click={await clear_if_sure()}>"Clear the shelf"</button>
    </header>
    if finished.size > 1 {
      verdict = reading.verdict(finished.flat_map(tape => tape.answers))
      <p>"Over {finished.size} finished tapes, {wording.headline(verdict).lower_ascii()}."</p>
    } else {
      <p>"One tape is only a hint. Finish two or more, and they'll be read together here."</p>
    }
    <ul>
      for number, tape in game.shelved.tapes { <Spine number={number} tape={tape}/> }
    </ul>
  </section>
}

view Spine(number: Int, tape: ShelvedTape) {
  score = "{reading.score(tape.answers)} of {tape.answers.size}"

  <li>
    <a
      href="?tape={number}"
      aria-current={if number == game.tape.song.number { "page" }}
      style.border-color="hsl({number * 47 % 360} 55% 52%)"
    >
      <span>{tape.title}</span>
      <small>
        if tape.is_finished(:a) { {score} } else { "{score} so far" }
      </small>
    </a>
  </li>
}

fn clear_if_sure() {
  is_sure = await dialog.confirm(
    "Clear the shelf?",
    detail: "Your answers to every tape will be erased.",
    accept: "Erase them",
    is_destructive: true,
  )
  if is_sure { game.clear_shelf() }
}
