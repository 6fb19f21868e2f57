// Reads the one key that has several maps, and salvages what it can if the text is damaged. Earlier
// versions of the page kept every map there. No map is added to it now.
import json { Json, RawJson }
import ./examples
import ./exchange
import ./level { Level }
import ./shelf { MapId, Shelf, are_in_order }

// The stored text, split into parts that can each be read or not. Older text has no ids.
data Parts is Json {
  maps: List<RawJson>,
  open_at: RawJson? = none,
  ids: RawJson? = none,
  next_id: RawJson? = none,
  damaged: RawJson? = none,
}

fn read_part<T: Json + Owned>(part: RawJson?) -> T? { json.try_decode<T>((try part).text()) }

// Reads any stored text. If no map in it can be read, the example stands in.
pub fn from_text(text: Str) -> Shelf {
  claim if json.try_decode<Shelf>(text) is some(sound) {
    identical(result, sound)
  } else if json.try_decode<Parts>(text) is some(parts) and not parts.maps.is_empty() {
    every part in parts.maps { keeps(result.maps, result.damaged, part.text()) }
  } else {
    result.damaged == [text]
  }

  if json.try_decode<Shelf>(text) is some(sound) { return sound }
  if json.try_decode<Parts>(text) is some(parts) and not parts.maps.is_empty() {
    return salvaged(parts)
  }

  Shelf(examples.foundry).with_damaged([text])
}

spec fn keeps(maps: [Level], damaged: [Text], text: Str) -> Bool {
  if exchange.from_file(text) is some(map) { maps.has(map) } else { damaged.has(text) }
}

fn salvaged(parts: Parts) -> Shelf {
  claim every part in parts.maps { keeps(result.maps, result.damaged, part.text()) }

  (all_ids, next_id) = numbering(parts)
  var maps = List<Level>(), ids = List<MapId>(), damaged = List<Text>()
  if parts.damaged is some(part) { damaged = read_part<List<Text>>(part) else [part.json()] }
  for at, part in parts.maps {
    if exchange.from_file(part.text()) is some(map) {
      maps.push(map)
      ids.push(all_ids[at])
    } else {
      damaged.push(part.text())
    }
  }

  if maps.is_empty() {
    return Shelf(examples.foundry, id: next_id).with_damaged(damaged)
  }

  var found = Shelf.of(maps, ids, next_id, damaged)
  if read_part<Int>(parts.open_at) is some(at) and all_ids.get(at) is some(id) { found.open(id) }
  found
}

// Maps that have no sound ids are numbered by their places, so that every tab agrees on them.
fn numbering(parts: Parts) -> (List<MapId>, MapId) {
  claim result.0.size == parts.maps.size and are_in_order(result.0, result.1)

  count = parts.maps.size
  if read_part<List<MapId>>(parts.ids) is some(ids)
      and read_part<MapId>(parts.next_id) is some(next_id) {
    if ids.size == count and are_in_order(ids, next_id) { return (ids, next_id) }
  }

  (List.filled_by(count, at => at), count)
}
