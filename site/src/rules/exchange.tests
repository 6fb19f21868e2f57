import ./forecast { Forecast }

// People keep these files, so this one is written out and has every part of the format.
const downloaded = """
  \{"name":"Tower","rooms":[[1,\{"name":"Foot","spot":\{"x":0,"y":200}}],
  [2,\{"name":"Top","spot":\{"x":0,"y":0}}],[4,\{"name":"","spot":\{"x":-200,"y":200}}]],
  "corridors":[[1,\{"from":1,"to":2,"kind":"ladder","time":6.00,"time_down":2.00,"is_closed":false}],
  [2,\{"from":2,"to":4,"kind":"drop","time":1.25,"time_down":3.00,"is_closed":false}],
  [3,\{"from":1,"to":4,"kind":"corridor","time":4.00,"time_down":3.00,"is_closed":true}]],
  "attackers":1,"defenders":2,"objectives":[4]}
  """

test "a file that was downloaded earlier opens, and is written back as it was" {
  map = from_file(downloaded) else panic("it's a map")
  outlook = Forecast(map.layout())
  expect outlook.first_contact() == 150 and outlook.race.time_to(:attackers, 4) == 725
  expect to_file(map) == downloaded.replace("\n", "")
  expect from_code(to_code(map)) == map
}
