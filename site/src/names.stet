// Titles and bands for songs that never charted.
import random { Rng }

const title_openings = "Neon Paper Midnight Velvet Borrowed Electric Sunday Satellite Lonely Cherry"
const title_endings = "Summer Avenue Heartbeat Postcard Weather Telephone Parade Motel Moon Goodbye"
const band_openings = "Night Polite Spare Glass Little Coastal Instant Northern"
const band_endings = "Buses Aerials Cousins Tigers Arcades Tourists Pilots Ferns"

pub fn song_title(edit rng: Rng) -> Text {
  "{pick_word(edit rng, title_openings)} {pick_word(edit rng, title_endings)}"
}

pub fn band_name(edit rng: Rng) -> Text {
  "The {pick_word(edit rng, band_openings)} {pick_word(edit rng, band_endings)}"
}

fn pick_word(edit rng: Rng, choices: Str) -> Text {
  words = choices.words().list()
  words[rng.below(words.size)]
}
