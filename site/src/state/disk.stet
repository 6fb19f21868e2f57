// The maps as the browser's storage has them. The tabs share these keys. Their area, unlike the
// usual one, keeps the latest edits if the browser crashes.
import json
import ../rules/exchange
import ../rules/shared_list
import ../rules/shelf { MapId, Shelf }
import ../rules/stock { Stock, Write }

// This is the list's key, and it begins each map's.
pub const prefix = "maps"
const own_prefix = "{prefix}/"
const last_opened_key = "last-opened"

// Stands for an empty list, since a missing one has the example.
const no_list = "none"

// Each key's text as this tab last saw it, so that only those that have changed are read again.
var texts = stored_texts()
var found = updated(Stock {}, Map(), @texts)

var last_write: Moment? = none

// What's really saved, as of this tab's last read or write. It has no unsaved work, and the map
// that the tab has open is `library.held`'s.
pub live saved = @found.shelf()

fn stored_texts() -> Map<Text, Text> {
  keys = Storage.keys(:unsent).filter(key => key == prefix or key.starts_with(own_prefix))
  Map.of_pairs(keys.filter_map(key => (key, try Storage.get(:unsent, key))))
}

fn updated(take known: Stock, before: Map<Text, Text>, after: Map<Text, Text>) -> Stock {
  for key in before.keys() + after.keys().filter(it => not before.has(it)) {
    text = after.get(key)
    if text == before.get(key) { continue }
    if key == prefix {
      known.list = match text {
        none => Stock {}.list
        some(it) => if it == no_list { none } else { shared_list.from_text(it) }
      }
    } else if key.strip_prefix(own_prefix)?.to_int() is some(id) {
      known.apply(:erase(id))
      file = text else continue
      if exchange.from_file(file) is some(map) {
        known.maps[id] = map
      } else {
        known.damaged_keys[id] = file
      }
    }
  }

  known
}

// What a crash took is put back a moment after the page opens, and before any file is read. So this
// reads one that isn't there. slow/real_tabs.py checks that, since no page test can crash.
pub fn wait_for_recovery() { _ = await Storage.get_file(prefix) }

// Returns false if the storage is as this tab last saw it.
pub fn read_again() -> Bool {
  newest = stored_texts()
  if newest == @texts { return false }
  @found = updated(@found, @texts, newest)
  @texts = newest
  renew_crash_copy()
  true
}

// Whatever there's no room for stays in `saved` as it was.
pub fn write(wanted: Shelf) {
  var refused = List<Write>()
  for it in @found.writes_for(wanted) {
    if not try_to(it) { refused.push(it) }
  }

  // A later write may have made room.
  for it in refused { _ = try_to(it) }
}

fn try_to(change: Write) -> Bool {
  (key, text): (Text, Text?) = match change {
    :put(id, map) => ("{own_prefix}{id}", exchange.to_file(map))
    :erase(id) => ("{own_prefix}{id}", none)
    :list(list) => (prefix, list.map(it => json.encode(it)) else no_list)
  }

  if not set(key, text) { return false }
  if text is some(it) { @texts[key] = it } else { _ = @texts.swap_remove(key) }
  @found.apply(change)
  true
}

// Returns false if there's no room.
pub fn set(key: Str, text: Str?) -> Bool {
  @last_write = Clock.now()
  Storage.set(:unsent, key, text)
}

// Each write copies the whole area, as this tab sees it, for use after a crash. If that was just
// now, the copy may lack the save that this tab has only just heard of. Any write makes a new copy,
// even this one, which removes a key that isn't there and so needs no room.
fn renew_crash_copy() {
  if @last_write is some(time) and Clock.now() - time < 5s { _ = set("nothing", none) }
}

// Earlier versions kept this in the list.
pub fn last_opened() -> MapId {
  Storage.get(:unsent, last_opened_key)?.to_int() else @saved.open_id()
}

// If this is refused, a new tab shows a map that was opened earlier.
pub fn set_last_opened(id: MapId) { _ = set(last_opened_key, "{id}") }
