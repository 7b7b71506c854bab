// Reads and writes the shelf's text in the browser's storage.
import json
import page
import storage
import ./damage { read_whole }
import ./shelf { Shelf }

pub const key = "shelf"

// The slot is only for saving. It tells the player if that fails, and before it saves over a text
// that it can't read whole, it keeps a copy under a key that begins with its own. Its value is
// never read, since after damage that's the last good shelf, which may be out of date. Only the
// :unsent area outlasts a crash.
live writer = storage.slot(key, Shelf {}, from_text: read_whole, area: :unsent)

// What was there when this tab last read or wrote.
pub var text = stored_text()

// A shelf that an earlier version kept in :local stands in until the first save.
fn stored_text() -> Text {
  Storage.get(:unsent, key) else Storage.get(:local, key) else json.encode(Shelf {})
}

// Returns whether the text has changed.
pub fn read_again() -> Bool {
  latest = stored_text()
  if latest == @text { return false }
  @text = latest
  true
}

// Returns false if the browser refused.
pub fn write(shelf: Shelf) -> Bool {
  @writer.set(shelf)
  @text = stored_text()
  not @writer.has_failed
}

// Everything is removed before anything is written. So the answers go even if storage is too full
// for a write, and the slot finds nothing to keep a copy of.
pub fn erase() {
  for area in [page.StorageArea.local, :unsent] {
    for kept in Storage.keys(area) {
      if kept == key or kept.starts_with("{key}.") { _ = Storage.set(area, kept, none) }
    }
  }

  // The version that used :local then finds there just what its own clearing would have left.
  _ = Storage.set(:local, key, json.encode(Shelf {}))
  _ = write(Shelf {})
}
