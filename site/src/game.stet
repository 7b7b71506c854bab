// The state of the game, and the moves that a player can make.
import storage
import ./address
import ./babble { Babble }
import ./band
import ./counter
import ./cut { Outcome }
import ./deck
import ./drift { Mark }
import ./habits { Answer }
import ./recording { Master }
import ./saved
import ./shelf { Response }
import ./shelf_storage
import ./signal { samples_per_millisecond }
import ./tape { Tape }
import ./tune { beats_per_phrase, song_beats }

pub type Screen = learning | taping | report

// How far the take has got. It's `stopped` if the deck was stopped or is playing something else.
// After the talk, the song has `returned` on side A, and the player is `marking` on side B.
pub type Progress = stopped | lead_in | talking | returned | marking

live other_tabs = storage.watch(shelf_storage.key, on.outside_change: hear_other_tab())

fn hear_other_tab() {
  if saved.catch_up() and not @is_taping and deck.is_untouched { address.pick_again() }
}

live number = address.loaded.number
pub live side = address.loaded.side
pub live tape = Tape(@number)
live beat_size = band.samples_per_beat(@tape.song.tempo)
live master = Master { samples: band.perform(@tape.song), beat_size: @beat_size }

live given = saved.shelved.tape(@number)
pub live answers = @given.answers
pub live marks = @given.marks
pub live takes_done = @given.takes_done(@side)
pub live is_finished = @given.is_finished(@side)

var is_taping = false
pub var take_index = 0

pub live screen: Screen = if @is_taping {
  :taping
} else if @is_finished {
  :report
} else {
  :learning
}

pub live cut = @tape.cut_for(@side, @take_index)
pub live answer = if @side == :a { @answers.get(@take_index) } else { none }
pub live mark = if @side == :b { @marks.get(@take_index) } else { none }

// The announcer says something new each time, so that his words can't be learned as a clock.
var babble = Babble(0, 0)

pub live progress: Progress = match deck.track {
  some(:interrupted | :until_silence) if deck.beat < F64(@cut.gap.leaves) => :lead_in
  some(:interrupted | :until_silence) if deck.beat < F64(@cut.due()) => :talking
  some(:interrupted) => :returned
  some(:until_silence | :from_mark(_)) if @mark is none => :marking
  else => :stopped
}

pub fn words_so_far() -> Text {
  samples = (deck.beat - F64(@cut.gap.leaves)) * F64(@beat_size)
  @babble.words_by(samples.to_int_clamped() / samples_per_millisecond)
}

// How far along its picture the sound has got, while there is one.
live playhead = match deck.track {
  some(track) if deck.is_playing => some(F64(counter.first_beat(track, @cut)) + deck.beat)
  else => none
}

// That's on the song's picture or on the take's. Side B's take has none, since it's still covered.
pub live song_beat = if deck.track is some(:song | :phrase(_) | :from_mark(_)) {
  @playhead
} else {
  none
}

pub live take_beat = if deck.track is some(:interrupted | :uncovered | :comeback) {
  @playhead
} else {
  none
}

live is_answered = @take_index < @takes_done

// The number on the tape counter, if it has one to give.
pub live counted_beat = if deck.track is some(track) {
  heard = deck.beat.floor().to_int_clamped()
  counter.reading(track, @cut, heard, has_ended: not deck.is_playing, is_answered: @is_answered)
} else {
  deck.left_at
}

pub fn play_song() { deck.play(:song, @master.samples, @beat_size) }

pub fn play_phrase(phrase: Int) {
  size = beats_per_phrase * @beat_size
  deck.play(:phrase(phrase), @master.samples[phrase * size..(phrase + 1) * size], @beat_size)
}

pub fn play_take() {
  @marked_beat = none
  match @side {
    :a => deck.play(:interrupted, @master.record_interrupted(@cut, new_babble()), @beat_size)
    :b => deck.play(:until_silence, @master.record_until_silence(@cut, new_babble()), @beat_size)
  }
}

pub fn play_uncovered() {
  deck.play(:uncovered, @master.record_uncovered(@cut, new_babble()), @beat_size)
}

// The take that's playing uncovered, if one is.
pub live uncovered_take = if deck.track == :uncovered and deck.is_playing {
  some(@take_index)
} else {
  none
}

// This is for the report, where every take has been answered.
pub fn hear_again(index: Int) {
  @take_index = index
  play_uncovered()
}

fn new_babble() -> Babble {
  size = @cut.talk * @beat_size
  @babble = Babble(Random.below(1_000_000_000), size.ceil_div(samples_per_millisecond))
  @babble
}

// Goes on to the first take that has no answer, or else to the report.
pub fn go_on() {
  if @is_finished { return open_report() }
  @is_taping = true
  @take_index = @takes_done
  play_take()
}

// The counter keeps the place where the last sound ended, unless this cuts that sound short.
fn open_report() {
  ended_at = if deck.is_playing { none } else { @counted_beat }
  stop_taping()
  if ended_at is some(beat) { deck.leave_at(beat) }
}

fn stop_taping() {
  deck.eject()
  @is_taping = false
  @take_index = 0
  @marked_beat = none
}

fn save(response: Response) {
  saved.change(it => it.record(@number, @tape.song.title, @take_index, response))
}

pub fn say(said: Outcome) {
  if @progress == :returned { save(:answer(Answer { cut: @cut, said })) }
}

// Where the mark is before it's confirmed. Starting or leaving a take removes it.
pub var marked_beat: Int? = none

// The mark can go from where he cut in to the song's end, and stops at either.
pub fn move_mark(toward: Int) {
  if @progress != :marking { return }
  beat = toward.clamp(@cut.gap.leaves, song_beats)
  @marked_beat = beat
  deck.play(:from_mark(beat), @master.record_from_mark(beat), @beat_size)
}

// The first step, either way, puts the mark where he cut in.
pub fn step_mark(step: Int) {
  move_mark(if @marked_beat is some(beat) { beat + step } else { @cut.gap.leaves })
}

pub fn confirm_mark() {
  beat = @marked_beat else return
  save(:mark(Mark { gap: @cut.gap, beat }))

  // The shelf refuses a mark if another tab has just erased the earlier ones.
  if @mark is some(mark) {
    deck.play(:comeback, @master.record_comeback(mark.gap), @beat_size)
  }
}

pub fn clear_shelf() {
  stop_taping()
  saved.erase()
}

task load_tape {
  restart on address.loaded

  stop_taping()
}

var answers_seen = 0
var tapes_seen = 0

// Another tab may clear the shelf. That stops any take, even a side's first. Damage to some other
// tape doesn't.
task notice_erased_answers {
  restart on @takes_done, saved.shelved.tapes.size

  is_in_take = @is_taping or deck.track == :uncovered
  has_shrunk = saved.shelved.tapes.size < @tapes_seen
  was_cleared = @takes_done < @answers_seen or (has_shrunk and saved.loss is none)
  if is_in_take and was_cleared { stop_taping() }
  (@answers_seen, @tapes_seen) = (@takes_done, saved.shelved.tapes.size)
}
