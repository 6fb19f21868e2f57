import ./forecast { Forecast }

// People keep these files, so this one is written out. It has every part of the format as that was
// before sightlines.
const downloaded = """
  \{"name":"Tower","rooms":[[1,\{"name":"Foot","spot":\{"x":0,"y":200}}],
  [2,\{"name":"Top","spot":\{"x":0,"y":0}}],[4,\{"name":"","spot":\{"x":-200,"y":200}}]],
  "corridors":[[1,\{"from":1,"to":2,"kind":"ladder","time":6.00,"time_down":2.00,"is_closed":false}],
  [2,\{"from":2,"to":4,"kind":"drop","time":1.25,"time_down":3.00,"is_closed":false}],
  [3,\{"from":1,"to":4,"kind":"corridor","time":4.00,"time_down":3.00,"is_closed":true}]],
  "attackers":1,"defenders":2,"objectives":[4]}
  """

fn with_sightlines(entries: [Text]) -> Text {
  downloaded.replace("\n", "").replace("[4]}", "[4],\"sightlines\":[{entries.join(",")}]}")
}

fn entry(id: Int, from: Int, to: Int, is_blocked: Bool = false) -> Text {
  "[{id},\{\"from\":{from},\"to\":{to},\"is_blocked\":{is_blocked}}]"
}

test "a file that was downloaded earlier opens, and is written back with no sightlines" {
  map = from_file(downloaded) else panic("it's a map")
  outlook = Forecast(map.layout())
  expect outlook.first_contact() == 150 and outlook.race.time_to(:attackers, 4) == 725
  expect to_file(map) == with_sightlines([])
  expect from_code(to_code(map)) == map
}

test "a file's sightlines open, and are written back as they were" {
  file = with_sightlines([entry(1, 4, 1), entry(3, 1, 2, is_blocked: true)])
  map = from_file(file) else panic("it's a map")
  expect map.sightlines.map((id, it) => (id, it.from, it.to, it.is_blocked))
    == [(1, 4, 1, false), (3, 1, 2, true)]
  expect to_file(map) == file and from_code(to_code(map)) == map
}

test "a file or a link whose sightlines break a rule is damaged" {
  file = with_sightlines(
    each(
      [entry(1, 1, 3)].list(),
      [entry(1, 3, 1, is_blocked: true)],
      [entry(1, 2, 2)],
      [entry(1, 1, 2), entry(2, 1, 2)],
      [entry(1, 1, 2), entry(1, 1, 2)],
      [entry(1, 1, 2), entry(2, 1, 4), entry(3, 2, 1, is_blocked: true)],
    )
  )
  expect from_file(file) is none and from_code(codec.base64_url(file)) is none
}

test "a file can have 200 sightlines, and not 201" {
  var map = Level("")
  for _ in 0..120 { _ = map.add_room(level.Spot { x: 0, y: 0 }) }
  count = each(200, 201)
  entries = List.filled_by(count, at => entry(at, 1 + at / 100, 4 + at % 100))
  file = to_file(map).replace(`"sightlines":[]`, "\"sightlines\":[{entries.join(",")}]")
  expect from_file(file)?.sightlines.size == if count == 200 { some(200) } else { none }
}
