// Saved text that couldn't be read. Each piece goes this way:
//
// 1. It's found where a map should be. If that's a map's own key, it's in `Stock.damaged_keys`, and
//    if it's the shared list, in that Shelf's `damaged`. `disk.saved.damaged` has both kinds, and
//    `library.held` gets them from there.
// 2. `add` copies it to a key of its own, where neither a save nor more damage can touch it. It's
//    then in `texts` too. If there's no room for the copy, it goes no further for now.
// 3. At the tab's next save, `library.write` drops each piece that has a copy from `library.held`,
//    and so from the key where it was found.
// 4. Discard removes it from wherever it has got to. Until then, `library.damaged` lists it.
import storage
import ./disk

// The first version of the page used this as a whole key.
const prefix = "maps.unread"

pub var texts = read_all()

live other_tabs = storage.watch(prefix, on.outside_change: @texts = read_all())

fn keys() -> List<Text> { Storage.keys(:unsent).filter(key => key.starts_with(prefix)) }

fn read_all() -> List<Text> { keys().filter_map(key => Storage.get(:unsent, key)) }

// A piece for which there's no room is left out of `texts`.
pub fn add(pieces: [Text]) {
  for piece in pieces {
    if read_all().has(piece) { continue }
    var number = 1
    while keys().has("{prefix}.{number}") { number += 1 }
    _ = disk.set("{prefix}.{number}", piece)
  }

  @texts = read_all()
}

// Sets aside the damaged text that a tab has just read, given what was damaged at its last read.
// Returns true if there's a piece that the tab hadn't come across.
pub fn add_and_find_new(damaged_now: [Text], damaged_before: [Text]) -> Bool {
  aside_before = copy @texts
  add(damaged_now)

  // Another tab may have been quicker. Then a new piece is in both places, or only here.
  arrived = @texts.filter(text => not aside_before.has(text))
  (damaged_now + arrived).any(text => not damaged_before.has(text))
}

pub fn remove(pieces: [Text]) {
  for key in keys() {
    if Storage.get(:unsent, key) is some(text) and pieces.has(text) { _ = disk.set(key, none) }
  }

  @texts = read_all()
}
