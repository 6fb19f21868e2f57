// How the maps are laid out in the browser's storage. Each has a key of its own, so that saving one
// can't undo another tab's save of another.
import ./examples
import ./level { Level }
import ./shelf { MapId, Shelf }

pub data Stock {
  // The shared list. Earlier versions kept all the maps in it, and those maps stay there. A new
  // browser's has just the example. It's none once they've all been deleted.
  list: Shelf? = Shelf(examples.foundry),
  maps: Map<MapId, Level> = Map(),
  // The text of each key whose map couldn't be read. See state/set_aside.stet.
  damaged_keys: Map<MapId, Text> = Map(),
}

// A change to one key.
pub type Write = put(MapId, Level) | erase(MapId) | list(Shelf?)

pub fn Stock.apply(edit self, write: Write) {
  match write {
    :put(id, map) => @maps[id] = map
    :erase(id) => {
      _ = @maps.swap_remove(id)
      _ = @damaged_keys.swap_remove(id)
    }
    :list(list) => @list = list
  }
}

// If there are no maps at all, the example stands in.
fn Stock.listed(self) -> Shelf? {
  if @list is none and @maps.is_empty() { Shelf(examples.foundry) } else { @list }
}

// All the maps, whichever keys they're under.
pub fn Stock.shelf(self) -> Shelf {
  claim every _, map in @maps { has_map(result, map) }
  claim every _, text in @damaged_keys { result.damaged.has(text) }
  claim if @list is some(list) { includes(result, list) }

  var found = @listed()
  for id, map in @maps {
    invariant if @listed() is some(list) { found is some(it) and includes(it, list) }
    invariant every done, its_map in @maps {
      _rest.has(done) or (found is some(it) and has_map(it, its_map))
    }

    found = with_map(found, id, map)
  }

  (found else panic("there's a list or a map")).with_damaged(@damaged_keys.values())
}

fn with_map(take found: Shelf?, id: MapId, map: Level) -> Shelf {
  claim has_map(result, map) and if old found is some(before) { includes(result, before) }

  var all = found else return Shelf(map, id: id)
  _ = all.insert(id, map)
  all
}

spec fn has_map(all: Shelf, map: Level) -> Bool {
  any id in all.ids { all.get(id) == map }
}

spec fn includes(all: Shelf, part: Shelf) -> Bool {
  (every id in part.ids { all.ids.has(id) and identical(all.get(id), part.get(id)) })
    and every text in part.damaged { all.damaged.has(text) }
}

// The writes that leave the storage with the wanted maps. Those that add a map come first, so that
// another tab never finds the storage empty.
pub fn Stock.writes_for(self, wanted: Shelf) -> List<Write> {
  claim every write in result { is_called_for(self, wanted, write) }

  listed = @listed()
  var writes = List<Write>()
  for at, id in wanted.ids {
    map = wanted.maps[at]
    if listed is some(list) and list.ids.has(id) { continue }
    if @maps.get(id) is some(own) and own.is_just_like(map) { continue }
    writes.push(:put(id, map))
  }

  for id, _ in @maps {
    if not wanted.ids.has(id) { writes.push(:erase(id)) }
  }

  for id, text in @damaged_keys {
    if not wanted.damaged.has(text) { writes.push(:erase(id)) }
  }

  list = listed else return writes
  if @list is not none and is_all_in(list, wanted) { return writes }
  rest = list.as_in(wanted)

  // Damaged text that has no copy elsewhere would go with the list's last map, so that has to wait.
  if rest is not none or not list.damaged.any(text => wanted.damaged.has(text)) {
    writes.push(:list(rest))
  }

  writes
}

fn is_all_in(list: Shelf, wanted: Shelf) -> Bool {
  list.damaged.all(text => wanted.damaged.has(text))
    and list.ids.all(id => list.get(id) is some(map) and wanted.holds(id, map))
}

// A tab writes no key but those whose maps it has changed, so it can't put back a stale copy of any
// other. It erases only what it no longer has.
spec fn is_called_for(stock: Stock, wanted: Shelf, write: Write) -> Bool {
  match write {
    :put(id, map) => wanted.get(id) == map and not identical(stock.maps.get(id), some(map))
    :erase(id) => (stock.maps.has(id) and not wanted.ids.has(id))
      or (stock.damaged_keys.get(id) is some(text) and not wanted.damaged.has(text))
    :list(_) => if stock.list is some(list) {
      (any id in list.ids { not identical(wanted.get(id), list.get(id)) })
        or any text in list.damaged { not wanted.damaged.has(text) }
    }
  }
}
