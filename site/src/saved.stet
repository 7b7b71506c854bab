// The shelf that's kept in the browser, and what damage has cost it.
import json
import page
import storage
import ./damage { Salvage, read_whole, salvage }
import ./shelf { Shelf }

pub const key = "shelf"

// Only the :unsent area outlasts a crash. Before the slot saves over a text that it can't read
// whole, it keeps a copy, under a key that begins with its own.
live slot = storage.slot(key, Shelf {}, from_text: read_whole, area: :unsent)

var text = stored_text()
var found = salvage(@text)

pub live shelved = @found.shelf
pub live loss = @found.loss

// A shelf that an earlier version kept in :local stands in until the first save.
fn stored_text() -> Text {
  Storage.get(:unsent, key) else Storage.get(:local, key) else json.encode(Shelf {})
}

// Takes in what was saved elsewhere, and returns whether anything was.
pub fn catch_up() -> Bool {
  latest = stored_text()
  if latest == @text { return false }
  (@text, @found) = (latest, salvage(latest))
  true
}

pub fn change(make_change: fn(edit Shelf)) {
  told = @loss
  _ = catch_up()
  var shelf = @shelved
  make_change(edit shelf)
  if shelf == @shelved { return }
  @slot.set(shelf)

  // A save ends the notice, unless it failed or has only just come upon the damage.
  still_to_tell = if @slot.has_failed or @loss != told { @loss } else { none }
  (@text, @found) = (stored_text(), Salvage { shelf, loss: still_to_tell })
}

// The texts are removed first, so that the slot finds nothing to keep a copy of.
pub fn erase() {
  for area in [page.StorageArea.local, :unsent] {
    for kept in Storage.keys(area) {
      if kept == key or kept.starts_with("{key}.") { _ = Storage.set(area, kept, none) }
    }
  }

  _ = Storage.set(:local, key, json.encode(Shelf {}))
  @slot.set(Shelf {})
  (@text, @found) = (stored_text(), Salvage {})
}
