// Speaks a babble: a buzz like that of the vocal cords, shaped by three resonances like a mouth's.
import random { Rng }
import ./babble { Babble, Syllable }
import ./signal { BandPass, samples_per_millisecond, seconds }

// What the throat and the mouth are doing at one moment. The frequencies are in hertz.
data Pose { pitch: F64, first: F64, second: F64, third: F64, buzz: F64, hiss: F64 }

type Voice {
  pose: Pose = Pose {
    pitch: 130.0,
    first: 500.0,
    second: 1500.0,
    third: 2500.0,
    buzz: 0.0,
    hiss: 0.0,
  },
  // How far the vocal cords are through one flap, from 0 to 1.
  phase: F64 = 0.0,
  first: BandPass = BandPass(),
  second: BandPass = BandPass(),
  third: BandPass = BandPass(),
  teeth: BandPass = BandPass(),
  noise: Rng = random.new(0),
}

// He is cut off wherever the time runs out, even in the middle of a word.
pub fn speak(babble: Babble, size: Size) -> List<F32> {
  claim result.size == size

  var samples = signal.silence(size), voice = Voice {}, start = 0
  for syllable in babble.syllables {
    end = min(size, start + syllable.length * samples_per_millisecond)
    for at in start..end {
      voice.pose.glide_toward(pose_at(syllable, 1000.0 * seconds(at - start)))
      samples[at] = F32(voice.next_sample(syllable.consonant.hiss) * signal.soft_edges(at, size))
    }

    start = end
  }

  samples
}

// A syllable is a consonant, then a vowel whose pitch falls, and then a pause if it ends a word.
fn pose_at(syllable: Syllable, milliseconds: F64) -> Pose {
  (consonant, vowel) = (syllable.consonant, syllable.vowel)
  progress = milliseconds / F64(syllable.length)
  pitch = syllable.pitch * (1.15 - 0.3 * progress)
  if milliseconds < 60.0 and progress < 0.35 {
    hiss = if consonant.hiss > 0.0 { 0.25 } else { 0.0 }
    return Pose { pitch, first: 240.0, second: consonant.locus, third: 2400.0, buzz: 0.1, hiss }
  }

  buzz = if syllable.ends_word and progress > 0.78 { 0.0 } else { syllable.loudness }
  Pose { pitch, first: vowel.first, second: vowel.second, third: vowel.third, buzz, hiss: 0.0 }
}

// Moves on by one sample. The slur from each sound to the next is what makes it seem like speech.
fn Pose.glide_toward(edit self, target: Pose) {
  @pitch += (target.pitch - @pitch) * 0.0007
  @first += (target.first - @first) * 0.0022
  @second += (target.second - @second) * 0.0015
  @third += (target.third - @third) * 0.0015
  @buzz += (target.buzz - @buzz) * 0.003
  @hiss += (target.hiss - @hiss) * 0.004
}

fn Voice.next_sample(edit self, hiss_center: F64) -> F64 {
  @phase = (@phase + @pose.pitch * seconds(1)).floor_mod(1.0)
  breath = 2.0 * @noise.float() - 1.0
  source = @pose.buzz * (flap(@phase) + 0.08 * breath)
  first = @first.filter(source, @pose.first, 130.0)
  second = @second.filter(source, @pose.second, 150.0)
  third = @third.filter(source, @pose.third, 220.0)
  hiss = @teeth.filter(@pose.hiss * breath, max(hiss_center, 2000.0), 1400.0)

  // A station squashes its announcer to make him loud, which also keeps him from clipping.
  squashed = 6.0 * (first - 1.2 * second + third + 0.5 * hiss)
  0.65 * squashed / (1.0 + squashed.abs())
}

// A sawtooth with a short slope in place of its drop, which would otherwise sound metallic.
fn flap(phase: F64) -> F64 { 2.0 * min(phase / 0.97, (1.0 - phase) / 0.03) - 1.0 }
