// All the maps that are saved in this browser, one of which is open.
import json { Json }
import ./level { Level }

// Tells a map from the others, even one that's just like it, through any edits and deletions.
pub type MapId = Int

// Each map's id is at the same place in `ids`. They're kept apart so that a map's stored text is
// the same as its file's.
pub type Shelf {
  pub readonly maps: List<Level>,
  pub readonly open_at: Int,
  pub readonly ids: List<MapId> = [],
  pub readonly next_id: MapId = 0,
}
  claim 0 <= @open_at < @maps.size
  claim @ids.size == @maps.size and are_in_order(@ids, @next_id)

pub Shelf is Json

// Ids are given out in order, so none is used twice.
fn are_in_order(ids: [MapId], next_id: MapId) -> Bool {
  every at in 0..ids.size {
    ids[at] < next_id and every earlier in 0..at { ids[earlier] < ids[at] }
  }
}

pub fn Shelf.new(first: Level) -> Shelf {
  Shelf { maps: [first], open_at: 0, ids: [0], next_id: 1 }
}

// What the page saved before maps had ids. Every tab numbers these in the same way.
data Unnumbered is Json { maps: List<Level>, open_at: Int }

pub fn from_text(text: Str) -> Shelf? {
  if json.try_decode<Shelf>(text) is some(shelf) { return shelf }
  Unnumbered { maps, open_at } = try json.try_decode<Unnumbered>(text)
  if not (0 <= open_at < maps.size) { return none }
  Shelf { maps, open_at, ids: List.filled_by(maps.size, at => at), next_id: maps.size }
}

pub fn Shelf.get(self, id: MapId) -> read Level? { @maps[try @ids.find(id)] }

pub fn Shelf.open_id(self) -> MapId { @ids[@open_at] }

pub fn Shelf.open_map(self) -> read Level {
  claim identical(result, @maps[@open_at])

  @maps[@open_at]
}

// If that map is gone, this opens the one that came after it, or else the last.
pub fn Shelf.open(edit self, id: MapId) {
  claim identical(self, Shelf { ..old self, open_at: @open_at })
  claim if @ids.has(id) { @open_id() == id }

  @open_at = @ids.find_where(other => other >= id) else @ids.size - 1
}

pub fn Shelf.add(edit self, map: Level) {
  claim @maps == old @maps + [map] and @open_map() == map
  claim @ids == old @ids + [@open_id()] and @open_id() >= old @next_id

  @maps.push(map)
  @ids.push(@next_id)
  @next_id += 1
  @open_at = @maps.size - 1
}

// Opens a map from outside, without making a second copy of one that's here already.
pub fn Shelf.bring_in(edit self, map: Level) {
  claim @open_map() == map
  claim @maps == old @maps or @maps == old @maps + [map]
  claim every id in old @ids { @get(id) == old @get(id) }

  if @maps.find(map) is some(at) { @open_at = at } else { @add(map) }
}

// Saves an edit, and returns the id that it's saved under. If another tab has changed or deleted
// that map meanwhile, the edit is saved as a map of its own, so that neither tab's work is lost.
pub fn Shelf.save(edit self, id: MapId, before: Level, after: Level) -> MapId {
  claim @get(result) == after
  claim if old @get(id) == before {
    result == id and @ids == old @ids and @open_at == old @open_at
  } else {
    not (old @ids).has(result)
  }

  claim every other in old @ids { other == result or @get(other) == old @get(other) }

  if @ids.find(id) is some(at) and @maps[at] == before {
    @maps[at] = after
    return id
  }

  @add(after)
  @open_id()
}

// Removes a map, unless it's no longer as it was seen. The last map leaves an empty one in its
// place.
pub fn Shelf.remove(edit self, id: MapId, seen: Level) {
  claim if old @get(id) == seen { not @ids.has(id) } else { identical(self, old self) }
  claim every other in old @ids { other == id or @get(other) == old @get(other) }
  claim if old @get(id) == seen { @maps.size == max(old @maps.size - 1, 1) }

  at = @ids.find(id) else return
  if @maps[at] != seen { return }
  if @maps.size == 1 { @add(Level("")) }
  _ = @maps.remove(at)
  _ = @ids.remove(at)
  @open_at = min(at, @maps.size - 1)
}
