// The player's shelf, and what damage has cost it. This is the one copy that the page goes by.
import ./damage { Salvage, salvage }
import ./shelf { Shelf }
import ./shelf_storage

// It's ahead of storage for as long as saves fail.
var found = salvage(shelf_storage.text)

pub live shelved = @found.shelf
pub live loss = @found.loss

// Takes in what was saved elsewhere, and returns whether anything was.
pub fn catch_up() -> Bool {
  if not shelf_storage.read_again() { return false }
  @found = salvage(shelf_storage.text)
  true
}

pub fn change(make_change: fn(edit Shelf)) {
  told = @loss
  _ = catch_up()
  var shelf = @shelved
  make_change(edit shelf)
  if shelf == @shelved { return }
  is_saved = shelf_storage.write(shelf)

  // A save ends the notice, unless it failed or has only just come upon the damage.
  @found = Salvage { shelf, loss: if is_saved and @loss == told { none } else { @loss } }
}

pub fn erase() {
  shelf_storage.erase()
  @found = Salvage {}
}
