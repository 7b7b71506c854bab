// The tape deck plays one track at a time, and follows how far it has got.
import ./signal { sample_rate }
import ./speaker { Speaker }

// Side A's take is `interrupted`. Side B's plays `until_silence`, then `from_mark` at each move of
// the mark, and last its `comeback`.
pub type Track =
  | song
  | phrase(Int)
  | interrupted
  | until_silence
  | from_mark(Int)
  | comeback
  | uncovered

// The latest track. It and its beat stay as they were when the deck stopped.
pub var track: Track? = none
pub var beat = 0.0
pub var level = 0.0
pub var has_no_sound = false
pub live is_playing = play.running

// The beat of the song at which the tape was left, which counts only while there's no track.
pub var left_at: Int? = none
pub live is_untouched = @track is none and @left_at is none

pub action play(chosen: Track, samples: List<F32>, beat_size: Size) {
  restart if running

  claim before Speaker.play(heard) { identical(heard, samples) }

  @has_no_sound = not Speaker.play(samples)
  if @has_no_sound { return }
  @track = chosen
  loop {
    // The sound's own clock keeps the picture in step, even after a hidden tab has missed frames.
    at = (Speaker.seconds_played() * F64(sample_rate)).to_int_clamped(0, samples.size)
    @beat = F64(at) / F64(beat_size)
    @level = signal.level(samples, at)
    if at == samples.size { return }
    _ = await Window.next_frame()
  }
}

pub fn eject() {
  if @is_playing { Speaker.stop() }
  play.stop()
  @track = none
  @beat = 0.0
  @level = 0.0
  @left_at = none
}

pub fn leave_at(place: Int) { @left_at = place }
