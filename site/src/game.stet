// The tape that's in the deck, the take that's being played, and what the player gives for it.
import ./address
import ./babble { Babble }
import ./band
import ./cut { Outcome }
import ./deck
import ./drift { Mark }
import ./habits { Answer }
import ./recording { Master }
import ./saved
import ./shelf { Response }
import ./signal { samples_per_millisecond }
import ./tape { Tape }
import ./tune { beats_per_phrase, song_beats }

live number = address.loaded.number
pub live side = address.loaded.side
pub live tape = Tape(@number)
live beat_size = band.samples_per_beat(@tape.song.tempo)
live master = Master { samples: band.perform(@tape.song), beat_size: @beat_size }

pub fn play_song() { deck.play(:song, @master.samples, @beat_size) }

pub fn play_phrase(phrase: Int) {
  size = beats_per_phrase * @beat_size
  deck.play(:phrase(phrase), @master.samples[phrase * size..(phrase + 1) * size], @beat_size)
}

live shelved_tape = saved.shelved.tape(@number)
pub live answers = @shelved_tape.answers
pub live marks = @shelved_tape.marks
pub live takes_done = @shelved_tape.takes_done(@side)
pub live is_finished = @shelved_tape.is_finished(@side)

pub var take_index = 0
pub live cut = @tape.cut_for(@side, @take_index)
pub live answer = if @side == :a { @answers.get(@take_index) } else { none }
pub live mark = if @side == :b { @marks.get(@take_index) } else { none }
pub live is_answered = @take_index < @takes_done

// How far the take has got. It's `stopped` if the deck was stopped or is playing something else.
// After the talk, the song has `returned` on side A, and the player is `marking` on side B.
pub type Progress = stopped | lead_in | talking | returned | marking

pub live progress: Progress = match deck.track {
  some(:interrupted | :until_silence) if deck.beat < F64(@cut.gap.leaves) => :lead_in
  some(:interrupted | :until_silence) if deck.beat < F64(@cut.due()) => :talking
  some(:interrupted) => :returned
  some(:until_silence | :from_mark(_)) if @mark is none => :marking
  else => :stopped
}

pub fn play_next_take() {
  @take_index = @takes_done
  play_take()
}

pub fn play_take() {
  @marked_beat = none
  match @side {
    :a => deck.play(:interrupted, @master.record_interrupted(@cut, new_babble()), @beat_size)
    :b => deck.play(:until_silence, @master.record_until_silence(@cut, new_babble()), @beat_size)
  }
}

pub fn leave_take() {
  deck.eject()
  @take_index = 0
  @marked_beat = none
}

pub fn play_uncovered() {
  deck.play(:uncovered, @master.record_uncovered(@cut, new_babble()), @beat_size)
}

// The take that's playing uncovered, if one is.
pub live uncovered_take = if deck.track == :uncovered and deck.is_playing {
  some(@take_index)
} else {
  none
}

// This is for the report, where every take has been answered.
pub fn hear_again(index: Int) {
  @take_index = index
  play_uncovered()
}

// The announcer says something new each time, so that his words can't be learned as a clock.
var babble = Babble(0, 0)

fn new_babble() -> Babble {
  size = @cut.talk * @beat_size
  @babble = Babble(Random.below(1_000_000_000), size.ceil_div(samples_per_millisecond))
  @babble
}

pub fn words_so_far() -> Text {
  samples = (deck.beat - F64(@cut.gap.leaves)) * F64(@beat_size)
  @babble.words_by(samples.to_int_clamped() / samples_per_millisecond)
}

fn save(response: Response) {
  saved.change(it => it.record(@number, @tape.song.title, @take_index, response))
}

pub fn say(said: Outcome) {
  if @progress == :returned { save(:answer(Answer { cut: @cut, said })) }
}

// Where the mark is before it's confirmed. Starting or leaving a take removes it.
pub var marked_beat: Int? = none

// The mark can go from where he cut in to the song's end, and stops at either.
pub fn move_mark(toward: Int) {
  if @progress != :marking { return }
  beat = toward.clamp(@cut.gap.leaves, song_beats)
  @marked_beat = beat
  deck.play(:from_mark(beat), @master.record_from_mark(beat), @beat_size)
}

// The first step, either way, puts the mark where he cut in.
pub fn step_mark(step: Int) {
  move_mark(if @marked_beat is some(beat) { beat + step } else { @cut.gap.leaves })
}

pub fn confirm_mark() {
  beat = @marked_beat else return
  save(:mark(Mark { gap: @cut.gap, beat }))

  // The shelf refuses a mark if another tab has just erased the earlier ones.
  if @mark is some(mark) {
    deck.play(:comeback, @master.record_comeback(mark.gap), @beat_size)
  }
}
