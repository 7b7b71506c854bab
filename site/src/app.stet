import widgets/dialog
import widgets/shortcuts
import widgets/toasts
import ./boombox { Boombox }
import ./deck
import ./game
import ./learn_screen { LearnScreen }
import ./report_screen { ReportScreen }
import ./shelf_view { ShelfView }
import ./speaker { Speaker, WebAudio }
import ./take_screen { TakeScreen, answer_keys }

with Speaker = WebAudio {}

view Page() {
  var keys = shortcuts.Listener()

  <main
    class="light"
    on.keydown={if @keys.press(event, answer_keys) is some(outcome) { game.say(outcome) }}
  >
    <header class="room">
      <hgroup>
        <h1>"Under the " <em>"Announcer's"</em> " Voice"</h1>
        <p>
          "Keep the song running in your head while the announcer talks over it. Then say whether it came back at the right place."
        </p>
      </hgroup>
      <Boombox song={game.tape.song}/>
    </header>
    <section class="inlay" tabindex="-1">
      if deck.has_no_sound {
        <p class="alert danger" role="alert">
          "This browser can't make sound, and the game is played by ear."
        </p>
      }
      match game.screen {
        :learning => <LearnScreen/>
        :taping => <TakeScreen/>
        :report => <ReportScreen/>
      }
    </section>
    if not game.shelved.tapes.is_empty() { <ShelfView/> }
    <dialog.ConfirmDialog/>
    <toasts.ToastList/>
  </main>
}
