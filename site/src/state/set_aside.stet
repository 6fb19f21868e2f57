// Saved text that couldn't be read. Each piece is kept just as it is, under a key of its own, so
// that neither a save nor more damage to the maps can touch it.
import storage
import ./disk

// The first version of the page used this as a whole key.
const prefix = "maps.unread"

pub var texts = read_all()

live other_tabs = storage.watch(prefix, on.outside_change: @texts = read_all())

fn keys() -> List<Text> { Storage.keys(:unsent).filter(key => key.starts_with(prefix)) }

fn read_all() -> List<Text> { keys().filter_map(key => Storage.get(:unsent, key)) }

// A piece for which there's no room is left out of `texts`.
pub fn add(pieces: [Text]) {
  for piece in pieces {
    if read_all().has(piece) { continue }
    var number = 1
    while keys().has("{prefix}.{number}") { number += 1 }
    _ = disk.set("{prefix}.{number}", piece)
  }

  @texts = read_all()
}

pub fn remove(pieces: [Text]) {
  for key in keys() {
    if Storage.get(:unsent, key) is some(text) and pieces.has(text) { _ = disk.set(key, none) }
  }

  @texts = read_all()
}
