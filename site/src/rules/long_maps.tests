// Maps of the largest size, whose cost test/forecast_cost.sh measures.
import ./corridors { Corridor, Seconds, TravelTime }
import ./forecast { Forecast }
import ./level { Layout }
import ./model { hall }

fn tenths(count: Int) -> TravelTime {
  TravelTime.of(Seconds.units(10 * count)) else panic("it's in range")
}

// Both teams start at one end, so every route is long.
fn forecast_of(list: [Corridor]) -> Forecast {
  objectives: List<Int> = [114, 115, 116, 117, 118, 119]
  Forecast(Layout { corridors: model.numbered(list), attackers: 0, defenders: 1, objectives })
}

// A line of rooms that was drawn from its far end, with slower corridors that skip a room or two.
pub fn line_with_bypasses() -> Forecast {
  var list = List<Corridor>()
  for room in reverse 0..119 { list.push(hall(room, room + 1)) }
  for room in 0..118 { list.push(hall(room, room + 2, tenths(30 + room))) }
  for room in 0..63 { list.push(hall(room, room + 3, 20)) }
  forecast_of(list)
}
