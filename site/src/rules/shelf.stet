// A set of maps, one of which is open, and the changes that a tab can make to it. Nothing here
// saves: a Shelf may be what's in the storage, or what a tab holds.
import json { Json }
import ./level { Level }

// Tells a map from the others, even one that's just like it, through any edits and deletions. It
// also names the map's key in the storage. A tab's ids rise, with gaps that `skip_ids` leaves.
pub type MapId = Int

// Each map's id is at the same place in `ids`. They're kept apart so that a map's stored text is
// the same as its file's.
pub type Shelf {
  pub readonly maps: List<Level>,
  pub readonly open_at: Int,
  pub readonly ids: List<MapId> = [],
  pub readonly next_id: MapId = 0,
  // Stored text that couldn't be read, and is still where the maps are. See state/set_aside.stet.
  pub readonly damaged: List<Text> = [],
}
  claim 0 <= @open_at < @maps.size
  claim @ids.size == @maps.size and are_in_order(@ids, @next_id)
  claim every method except [drop_damaged] { @damaged == old @damaged }

// Only the shared list is stored as a whole Shelf.
pub Shelf is Json { is_saved = true }

// The maps are listed by id, and `next_id` is past them all, so no two share one.
pub fn are_in_order(ids: [MapId], next_id: MapId) -> Bool {
  every at in 0..ids.size {
    ids[at] < next_id and every earlier in 0..at { ids[earlier] < ids[at] }
  }
}

pub fn Shelf.new(first: Level, id: MapId = 0) -> Shelf {
  Shelf { maps: [first], open_at: 0, ids: [id], next_id: id + 1 }
}

pub fn Shelf.of(
  take maps: List<Level>,
  take ids: List<MapId>,
  next_id: MapId,
  take damaged: List<Text>,
) -> Shelf {
  proved require maps.size > 0 and ids.size == maps.size and are_in_order(ids, next_id)

  Shelf { maps, open_at: 0, ids, next_id, damaged }
}

pub fn Shelf.drop_damaged(edit self, texts: [Text]) {
  claim identical(self, Shelf { ..old self, damaged: @damaged })
  claim every text in old @damaged { @damaged.has(text) != texts.has(text) }

  @damaged.retain(text => not texts.has(text))
}

pub fn Shelf.with_damaged(take self, texts: [Text]) -> Shelf {
  Shelf { ..self, damaged: @damaged + texts }
}

// Two tabs that add a map at the same moment would give both the next id, and so the same key. So
// each first skips a random number of ids.
pub fn Shelf.skip_ids(edit self, count: u32) {
  claim identical(self, Shelf { ..old self, next_id: @next_id })

  @next_id += count
}

// Makes sure that no id which `other` has given out is given again here.
pub fn Shelf.skip_ids_of(edit self, other: Shelf) {
  claim identical(self, Shelf { ..old self, next_id: max(old @next_id, other.next_id) })

  @next_id = max(@next_id, other.next_id)
}

pub fn Shelf.get(self, id: MapId) -> read Level? { @maps[try @ids.find(id)] }

pub fn Shelf.open_id(self) -> MapId { @ids[@open_at] }

pub fn Shelf.open_map(self) -> read Level {
  claim identical(result, @maps[@open_at])

  @maps[@open_at]
}

// If that map is gone, this opens the one that came after it, or else the last.
pub fn Shelf.open(edit self, id: MapId) {
  claim identical(self, Shelf { ..old self, open_at: @open_at })
  claim if @ids.has(id) { @open_id() == id }
  claim @ids[..@open_at].all(earlier => earlier < id)
  claim @open_id() >= id or @open_at == @ids.size - 1

  @open_at = @ids.find_where(other => other >= id) else @ids.size - 1
}

pub fn Shelf.add(edit self, map: Level) {
  claim @maps == old @maps + [map] and identical(@open_map(), map)
  claim @ids == old @ids + [@open_id()] and @open_id() >= old @next_id

  @maps.push(map)
  @ids.push(@next_id)
  @next_id += 1
  @open_at = @maps.size - 1
}

// Opens a map from outside, without making a second copy of one that's here already.
pub fn Shelf.bring_in(edit self, map: Level) {
  claim identical(@open_map(), map)
  claim @maps == old @maps or @maps == old @maps + [map]
  claim every id in old @ids { @get(id) == old @get(id) }

  if @maps.find_where(it => it.is_just_like(map)) is some(at) { @open_at = at } else { @add(map) }
}

// Takes in an edit, and returns the id that it's kept under. If another tab has changed or deleted
// that map meanwhile, the edit becomes a map of its own, so that neither tab's work is lost.
pub fn Shelf.keep_edit(edit self, id: MapId, before: Level, after: Level) -> MapId {
  claim @get(result) == after
  claim if old @get(id) == before {
    result == id and @ids == old @ids and @open_at == old @open_at
  } else {
    not (old @ids).has(result) and result >= old @next_id
  }

  claim @next_id >= old @next_id
  claim every other in old @ids { other == result or identical(@get(other), old @get(other)) }

  if @ids.find(id) is some(at) and @maps[at] == before {
    @maps[at] = after
    return id
  }

  @add(after)
  @open_id()
}

// Removes a map, unless it's no longer as it was seen. The last map leaves an empty one in its
// place.
pub fn Shelf.remove(edit self, id: MapId, seen: Level) {
  claim if old @get(id) == seen { not @ids.has(id) } else { identical(self, old self) }
  claim every other in old @ids { other == id or identical(@get(other), old @get(other)) }
  claim if old @get(id) == seen { @maps.size == max(old @maps.size - 1, 1) }

  at = @ids.find(id) else return
  if @maps[at] != seen { return }
  if @maps.size == 1 { @add(Level("")) }
  _ = @maps.remove(at)
  _ = @ids.remove(at)
  @open_at = min(at, @maps.size - 1)
}

// Whether the map with that id is here, and in every way like `map`.
pub fn Shelf.holds(self, id: MapId, map: Level) -> Bool {
  claim result == (@get(id) is some(own) and identical(own, map))

  @get(id) is some(own) and own.is_just_like(map)
}

// This shelf's maps and damaged text, as far as `other` still has them, and as it has them now.
// It's none if that leaves no map.
pub fn Shelf.as_in(self, other: Shelf) -> Shelf? {
  claim every id in @ids { result?.get(id) == other.get(id) }

  var maps = List<Level>(), ids = List<MapId>()
  for id in @ids {
    maps.push(other.get(id) else continue)
    ids.push(id)
  }

  if maps.is_empty() { return none }
  damaged = @damaged.filter(text => other.damaged.has(text))
  var rest = Shelf { maps, open_at: 0, ids, next_id: @next_id, damaged }
  rest.open(@open_id())
  rest
}

// Adds a map that already has an id, and returns that, or a new one if it's taken.
pub fn Shelf.insert(edit self, id: MapId, map: Level) -> MapId {
  claim identical(@get(result), some(map)) and not (old @ids).has(result)
  claim if (old @ids).has(id) { result >= old @next_id } else { result == id }
  claim @next_id >= old @next_id
  claim every other in old @ids { identical(@get(other), old @get(other)) }

  if @ids.has(id) {
    @add(map)
    return @open_id()
  }

  at = @ids.find_where(other => other > id) else @ids.size
  @maps.insert(at, map)
  @ids.insert(at, id)
  @next_id = max(@next_id, id + 1)
  id
}
