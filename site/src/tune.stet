// A melody in which any four notes in a row say exactly where you are.

pub const beats_per_bar = 4
pub const beats_per_phrase = 8
pub const song_beats = 32

// Notes are timed in ticks, and a tick is an eighth note.
pub const ticks_per_beat = 2

// This many notes in a row are enough to tell one place in a tune from every other.
pub const telltale_notes = 4

pub type Tick = Int where 0 <= it <= song_beats * ticks_per_beat

// The pitch is a MIDI number, so 60 is middle C and each step is a semitone.
pub data Note { start: Tick, end: Tick, pitch: Int } where start < end

pub type Tune { pub readonly notes: List<Note> }
  // The notes are in order, and sound one at a time.
  claim every i in 1..@notes.size { @notes[i - 1].end <= @notes[i].start }
  // No run of four pitches comes twice, even in another rhythm.
  claim every later in 0..=@notes.size - telltale_notes {
    every earlier in 0..later { not sound_alike(@notes, earlier, later) }
  }

// Whether the runs of four notes that begin at these two positions have the same pitches.
pub fn sound_alike(notes: [Note], first: Size, second: Size) -> Bool {
  require max(first, second) + telltale_notes <= notes.size
  claim result == every i in 0..telltale_notes { notes[first + i].pitch == notes[second + i].pitch }

  for i in 0..telltale_notes {
    if notes[first + i].pitch != notes[second + i].pitch { return false }
  }

  true
}

// Returns none if the notes overlap, or if a run of them comes twice.
pub fn Tune.from_notes(take notes: List<Note>) -> Tune? {
  for i in 1..notes.size {
    if notes[i - 1].end > notes[i].start { return none }
  }

  for later in 0..=notes.size - telltale_notes {
    for earlier in 0..later {
      if sound_alike(notes, earlier, later) { return none }
    }
  }

  Tune { notes }
}

// The position of the note that's struck on this beat, if one is.
pub fn Tune.note_on(self, beat: Int) -> Size? {
  @notes.find_where(note => note.start == beat * ticks_per_beat)
}

// Whether a stretch of the tune opens with a new note, and holds enough whole notes to be placed.
pub fn Tune.can_be_placed(self, from_beat: Int, to_beat: Int) -> Bool {
  first = @note_on(from_beat) else return false
  last = @notes.get(first + telltale_notes - 1) else return false
  last.end <= to_beat * ticks_per_beat
}

// The notes that start in a stretch of the tune.
pub fn Tune.between(self, from_beat: Int, to_beat: Int) -> List<Note> {
  @notes.filter(note => from_beat * ticks_per_beat <= note.start < to_beat * ticks_per_beat)
}
