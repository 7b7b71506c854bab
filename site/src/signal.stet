// The small parts that every sound is made from.
import math { pi }

pub const sample_rate = 32_000
pub const samples_per_millisecond = sample_rate / 1000

pub fn silence(size: Size) -> List<F32> { List.filled(size, F32(0.0)) }

pub fn seconds(samples: Int) -> F64 { F64(samples) / F64(sample_rate) }

// The frequency in hertz of a MIDI pitch.
pub fn frequency(pitch: Int) -> F64 { 440.0 * (F64(pitch - 69) / 12.0).exp2() }

// Rises from nothing at a sound's first sample and falls to nothing at its end, so it can't click.
pub fn soft_edges(at: Int, size: Int) -> F64 {
  min(1.0, min(seconds(at) / 0.003, seconds(size - at) / 0.03))
}

// A state-variable filter, which can be retuned while it rings.
pub type BandPass { low: F64, band: F64 }

pub fn BandPass.new() -> BandPass { BandPass { low: 0.0, band: 0.0 } }

// The center and the width are in hertz, and must be well below a quarter of the sample rate.
pub fn BandPass.filter(edit self, input: F64, center: F64, width: F64) -> F64 {
  tuning = 2.0 * pi * center / F64(sample_rate)
  damping = width / center
  @low += tuning * @band
  @band += tuning * (input - @low - damping * @band)
  @band * damping
}

// The peak of the next few hundredths of a second, for the speakers to move by.
pub fn level(samples: [F32], at: Size) -> F64 {
  var peak = 0.0
  for i in at..min(at + 30 * samples_per_millisecond, samples.size) {
    peak = max(peak, F64(samples[i]).abs())
  }

  peak
}
