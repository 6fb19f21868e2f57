// All the maps that are saved in this browser, one of which is open.
import json { Json }
import ./level { Level }

pub type Shelf { pub readonly maps: List<Level>, pub readonly open_at: Int }
  claim 0 <= @open_at < @maps.size

pub Shelf is Json

pub fn Shelf.new(first: Level) -> Shelf { Shelf { maps: [first], open_at: 0 } }

pub fn Shelf.open_map(self) -> read Level {
  claim identical(result, @maps[@open_at])

  @maps[@open_at]
}

pub fn Shelf.open(edit self, at: Int) {
  claim identical(@maps, old @maps)
  claim @open_at == if 0 <= at < @maps.size { at } else { old @open_at }

  if 0 <= at < @maps.size { @open_at = at }
}

pub fn Shelf.add(edit self, map: Level) {
  claim @maps == old @maps + [map] and @open_map() == map

  @maps.push(map)
  @open_at = @maps.size - 1
}

// Opens a map from outside, without making a second copy of one that's here already.
pub fn Shelf.bring_in(edit self, map: Level) {
  claim @open_map() == map
  claim @maps == old @maps or @maps == old @maps + [map]

  if @maps.find(map) is some(at) { @open_at = at } else { @add(map) }
}

// Saves an edit. If another tab has changed or closed that map meanwhile, the edit is saved as a
// map of its own, so that neither tab's work is lost.
pub fn Shelf.save(edit self, before: Level, after: Level) {
  claim @open_map() == after
  claim every at, map in old @maps {
    (at == old @open_at and map == before) or @maps.get(at) == map
  }

  if @open_map() == before { @maps[@open_at] = after } else { @add(after) }
}

// Removing the last map leaves an empty one in its place.
pub fn Shelf.remove(edit self, map: Level) {
  claim every other in old @maps { other == map or @maps.has(other) }
  claim if not (old @maps).has(map) { identical(self, old self) }
  claim if old @open_map() == map and old @maps.size > 1 {
    @maps == (old @maps)[..old @open_at] + (old @maps)[old @open_at + 1..]
  }

  at = if @open_map() == map { @open_at } else { @maps.find(map) else return }
  _ = @maps.remove(at)
  if @maps.is_empty() { @maps.push(Level("")) }
  @open_at = min(at, @maps.size - 1)
}
