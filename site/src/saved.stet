// The player's shelf, and what damage has cost it. This is the one copy that the page goes by.
import ./damage { Salvage, salvage }
import ./shelf { Shelf }
import ./shelf_storage

// It's ahead of storage for as long as saves fail.
var found = salvage(shelf_storage.text)

pub live shelved = @found.shelf
pub live loss = @found.loss

// This goes up whenever the shelf is found to have been cleared, in this tab or another.
pub var clearings = 0

fn adopt(latest: Salvage) {
  // Only damage and clearing take a tape off the shelf.
  if latest.shelf.tapes.size < @shelved.tapes.size and latest.loss is none { @clearings += 1 }
  @found = latest
}

// Takes in what was saved elsewhere, and returns whether anything was.
pub fn catch_up() -> Bool {
  if not shelf_storage.read_again() { return false }
  adopt(salvage(shelf_storage.text))
  true
}

// The change is made to the latest shelf, which this tab may not have heard of yet.
pub fn change(make_change: fn(edit Shelf)) {
  latest = if shelf_storage.read_again() { salvage(shelf_storage.text) } else { @found }
  var shelf = latest.shelf
  make_change(edit shelf)
  if shelf == latest.shelf { return adopt(latest) }
  is_saved = shelf_storage.write(shelf)

  // A save ends the notice, unless it failed or has only just come upon the damage.
  is_told = is_saved and latest.loss == @loss
  adopt(Salvage { shelf, loss: if is_told { none } else { latest.loss } })
}

pub fn erase() {
  shelf_storage.erase()
  adopt(Salvage {})
}
