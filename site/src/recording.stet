// Splices the song and the announcer into the samples that the player hears.
import ./babble { Babble }
import ./cut { Beats, Cut, Gap, return_beats }
import ./signal { soft_edges }
import ./tune { song_beats }
import ./voice

const mark_beats = 2

// A song that has been played once, at its one tempo. Every take is copied from it.
pub data Master { samples: List<F32>, beat_size: Size } where samples.size == song_beats * beat_size

// This takes the announcer's words and not his sound, so no caller can mix the song into him.
pub fn Master.record_interrupted(self, cut: Cut, babble: Babble) -> List<F32> {
  spec talk = voice.speak(babble, cut.talk * @beat_size)
  claim @surrounds_talk(cut, result)

  // While he talks, there's nothing of the song at all.
  claim every i in 0..talk.size { identical(result[cut.gap.leaves * @beat_size + i], talk[i]) }

  @splice(cut, voice.speak(babble, cut.talk * @beat_size))
}

// A take on side B, which ends as he stops.
pub fn Master.record_until_silence(self, cut: Cut, babble: Babble) -> List<F32> {
  spec talk = voice.speak(babble, cut.talk * @beat_size)
  spec talk_start = cut.gap.leaves * @beat_size
  claim result.size == talk_start + talk.size
  claim every i in 0..talk_start { identical(result[i], @samples[i]) }
  claim every i in 0..talk.size { identical(result[talk_start + i], talk[i]) }

  @samples[..cut.gap.leaves * @beat_size] + voice.speak(babble, cut.talk * @beat_size)
}

// Two beats of the song from a mark, or as much as is left. It's given nothing of the take, so it
// can't hint at where the song was due.
pub fn Master.record_from_mark(self, beat: Beats) -> List<F32> {
  claim result.size == min(2, 32 - beat) * @beat_size
  claim every i in 0..result.size {
    identical(result[i], F32(soft_edges(i, result.size)) * @samples[beat * @beat_size + i])
  }

  // A mark may be in the middle of a note, which would click without the soft edges.
  size = min(mark_beats, song_beats - beat) * @beat_size
  List.filled_by(size, i => F32(soft_edges(i, size)) * @samples[beat * @beat_size + i])
}

// The music that ends a take. On side B it's held back until the mark is confirmed.
pub fn Master.record_comeback(self, gap: Gap) -> List<F32> {
  claim result.size == return_beats * @beat_size
  claim every i in 0..result.size { identical(result[i], @samples[gap.returns * @beat_size + i]) }

  @samples[gap.returns * @beat_size..(gap.returns + return_beats) * @beat_size]
}

// A whole take, but with the song playing on under a quiet announcer, so any jump can be heard.
pub fn Master.record_uncovered(self, cut: Cut, babble: Babble) -> List<F32> {
  require cut.due() <= song_beats
  spec talk = voice.speak(babble, cut.talk * @beat_size)
  spec talk_start = cut.gap.leaves * @beat_size
  claim @surrounds_talk(cut, result)

  // Under him, each sample of the song is just where it would be if he had never cut in.
  claim every i in 0..talk.size {
    identical(result[talk_start + i], 0.85 * @samples[talk_start + i] + 0.15 * talk[i])
  }

  start = cut.gap.leaves * @beat_size
  spoken = voice.speak(babble, cut.talk * @beat_size)
  @splice(cut, List.filled_by(spoken.size, i => 0.85 * @samples[start + i] + 0.15 * spoken[i]))
}

// Until the announcer, a take is the song. After him, it's the song at the same speed, moved by a
// whole number of beats.
spec fn Master.surrounds_talk(self, cut: Cut, heard: [F32]) -> Bool {
  talk_end = cut.due() * @beat_size
  heard.size == talk_end + return_beats * @beat_size
    and every i in 0..cut.gap.leaves * @beat_size { identical(heard[i], @samples[i]) }
    and every i in talk_end..heard.size {
      identical(heard[i], @samples[i + cut.jump() * @beat_size])
    }
}

fn Master.splice(self, cut: Cut, talk: [F32]) -> List<F32> {
  require talk.size == cut.talk * @beat_size

  var samples = List<F32>()
  samples.extend(@samples[..cut.gap.leaves * @beat_size])
  samples.extend(talk)
  samples.extend(@record_comeback(cut.gap))
  samples
}
