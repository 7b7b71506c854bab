import widgets/dialog
import widgets/shortcuts
import widgets/toasts
import ./boombox { Boombox }
import ./deck
import ./game
import ./learn_screen { LearnScreen }
import ./other_tabs  // Nothing calls this. Its tasks start with the page.
import ./recording { Master }
import ./report_screen { ReportScreen }
import ./saved
import ./screens
import ./shelf_view { ShelfView }
import ./speaker { Speaker, WebAudio }
import ./take_screen { TakeScreen, answer_keys, step_keys }
import ./wording

with Speaker = WebAudio {}

// The deck is handed a take just as it was recorded, with nothing mixed in afterward.
claim before deck.play(track, samples, _) {
  match track {
    :interrupted => any Master.record_interrupted returned recorded { identical(recorded, samples) }
    :until_silence => any Master.record_until_silence returned recorded {
      identical(recorded, samples)
    }
    :from_mark(_) => any Master.record_from_mark returned recorded { identical(recorded, samples) }
    :comeback => any Master.record_comeback returned recorded { identical(recorded, samples) }
    :uncovered => any Master.record_uncovered returned recorded { identical(recorded, samples) }
    else => true
  }
}

// Nothing can play along under the announcer, since only the deck plays the speaker, and
// package.stet lets only the speaker make a sound.
claim never uses Speaker.play except [deck.play]

// The shelf changes only when a take is answered, or when the player has agreed to clear it.
claim before screens.clear_shelf() { dialog.confirm returned true }
claim never uses Storage.set except [game.say, game.confirm_mark, screens.clear_shelf]

view Page() {
  var keys = shortcuts.Listener()

  <main
    class="light"
    on.keydown={
      if game.progress == :marking {
        if @keys.press(event, step_keys()) is some(step) { game.step_mark(step) }
      } else if @keys.press(event, answer_keys) is some(outcome) {
        // A key that repeats may have gone down before the music returned.
        if not event.repeat { game.say(outcome) }
      }
    }
  >
    <header class="room">
      <hgroup>
        <h1>"Under the " <em>"Announcer's"</em> " Voice"</h1>
        <p>
          "Keep the song running in your head while the announcer talks over it. "
          match game.side {
            :a => "Then say whether it came back at the right place."
            :b => "Then mark where you had got to."
          }
        </p>
      </hgroup>
      <Boombox song={game.tape.song}/>
    </header>
    <section class="inlay" tabindex="-1">
      if deck.has_no_sound {
        <p class="alert danger" role="alert">
          "This browser can't make sound, and the game is played by ear."
        </p>
      }
      if saved.loss is some(loss) {
        <p class="alert danger" role="alert">{wording.describe_loss(loss)}</p>
      }
      match screens.current {
        :learning => <LearnScreen/>
        :taping => <TakeScreen/>
        :report => <ReportScreen/>
      }
    </section>
    // A shelf that has lost every tape can still be cleared of their text.
    if not saved.shelved.tapes.is_empty() or saved.loss is not none { <ShelfView/> }
    <dialog.ConfirmDialog/>
    <toasts.ToastList/>
  </main>
}
