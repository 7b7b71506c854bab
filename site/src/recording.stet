// Splices the song and the announcer into the samples that the player hears.
import ./cut { Cut, return_beats }
import ./tune { song_beats }

// A song that has been played once, at its one tempo. Every take is copied from it.
pub data Master { samples: List<F32>, beat_size: Size } where samples.size == song_beats * beat_size

pub fn Master.record_take(self, cut: Cut, talk: [F32]) -> List<F32> {
  require talk.size == cut.talk * @beat_size
  spec talk_start = cut.gap.leaves * @beat_size
  spec talk_end = cut.due() * @beat_size
  claim result.size == talk_end + return_beats * @beat_size

  // Until the announcer, the take is the song.
  claim every i in 0..talk_start { identical(result[i], @samples[i]) }

  // While he talks, there's nothing of the song at all.
  claim every i in 0..talk.size { identical(result[talk_start + i], talk[i]) }

  // After him, it's the song at the same speed, moved by a whole number of beats.
  claim every i in talk_end..result.size {
    identical(result[i], @samples[i + cut.jump() * @beat_size])
  }

  var samples = List<F32>()
  samples.extend(@samples[..cut.gap.leaves * @beat_size])
  samples.extend(talk)
  samples.extend(
    @samples[cut.gap.returns * @beat_size..(cut.gap.returns + return_beats) * @beat_size]
  )
  samples
}

// The same take, but with the song playing on under a quiet announcer, so any jump can be heard.
pub fn Master.record_uncovered(self, cut: Cut, talk: [F32]) -> List<F32> {
  start = cut.gap.leaves * @beat_size
  @record_take(cut, List.filled_by(talk.size, i => 0.85 * @samples[start + i] + 0.15 * talk[i]))
}
