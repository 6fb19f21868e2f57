// A tab's unsaved work, and how that's kept when other tabs have saved theirs. Throughout, `seen`
// is the storage as the tab last saw it, and `held` is what the tab has made of that since.
import ./level { Level }
import ./shelf { MapId, Shelf }

// The maps that the tab has edited or added, and then those that it has removed.
pub fn unsaved(seen: Shelf, held: Shelf) -> List<Level> {
  claim every at, id in held.ids { seen.holds(id, held.maps[at]) or result.has(held.maps[at]) }
  claim every at, id in seen.ids { held.ids.has(id) or result.has(seen.maps[at]) }

  var changed = List<Level>()
  for at, id in held.ids {
    if not seen.holds(id, held.maps[at]) { changed.push(held.maps[at]) }
  }

  for at, id in seen.ids {
    if not held.ids.has(id) { changed.push(seen.maps[at]) }
  }

  changed
}

// Makes the tab's changes again on the newest saved maps, beside whatever other tabs have done.
// Returns the id that the tab's open map then goes by, which is gone if another tab deleted it.
pub fn merge(edit newest: Shelf, seen: Shelf, held: Shelf, skipped_ids: u32) -> MapId {
  // None of the tab's work is lost.
  claim every at, id in held.ids {
    seen.holds(id, held.maps[at]) or any own in newest.ids { newest.get(own) == held.maps[at] }
  }

  // Nor is any map that the tab hasn't seen, or has left alone.
  claim every id in old newest.ids {
    is_replaced(old newest, seen, held, id) or newest.get(id) == old newest.get(id)
  }

  claim newest.damaged == old newest.damaged

  newest.skip_ids_of(seen)
  newest.skip_ids_of(held)
  newest.skip_ids(skipped_ids)
  var open_id = held.open_id()
  for at, id in held.ids {
    invariant newest.next_id >= seen.next_id
    invariant every done in 0..at { is_kept(newest, seen, held.ids[done], held.maps[done]) }
    invariant every it in old newest.ids {
      (is_replaced(old newest, seen, held, it) and held.ids[..at].has(it))
        or identical(newest.get(it), old newest.get(it))
    }

    map = held.maps[at]
    if seen.holds(id, map) { continue }
    new_id = if seen.get(id) is some(original) {
      newest.keep_edit(id, original, map)
    } else {
      newest.insert(id, map)
    }

    prove newest.ids.has(new_id)
      and newest.get(new_id) == map
      and (new_id == id or not seen.ids.has(new_id))
    if at == held.open_at { open_id = new_id }
  }

  for at, id in seen.ids {
    invariant every done in 0..held.ids.size {
      is_kept(newest, seen, held.ids[done], held.maps[done])
    }

    invariant every it in old newest.ids {
      (is_replaced(old newest, seen, held, it) and (held.ids.has(it) or seen.ids[..at].has(it)))
        or identical(newest.get(it), old newest.get(it))
    }

    if not held.ids.has(id) { newest.remove(id, seen.maps[at]) }
  }

  open_id
}

// The tab has edited or deleted the very map that's on the shelf.
spec fn is_replaced(newest: Shelf, seen: Shelf, held: Shelf, id: MapId) -> Bool {
  seen.get(id) is some(original) and newest.get(id) == original and not held.holds(id, original)
}

// If the tab changed the map, it's on the shelf, out of reach of the tab's other changes.
spec fn is_kept(newest: Shelf, seen: Shelf, id: MapId, map: Level) -> Bool {
  seen.holds(id, map) or any own in newest.ids {
    newest.get(own) == map and (own == id or not seen.ids.has(own))
  }
}
