// A map as a file, and as a code that goes in a link.
import codec
import json
import ./level { Level }

pub fn to_file(map: Level) -> Text { json.encode(map) }

pub fn from_file(contents: Str) -> Level? { json.try_decode<Level>(contents) }

pub fn to_code(map: Level) -> Text { codec.base64_url(to_file(map)) }

pub fn from_code(code: Str) -> Level? {
  bytes = try codec.from_base64(code)
  from_file(try bytes.utf8())
}

test "a map comes back from its code, whatever it's called" (name: Text) {
  var map = Level(name)
  _ = map.add_room(level.Spot { x: -20, y: 40 }, name)
  expect from_code(to_code(map)) == map
}
