// Maps of the largest size, whose cost test/forecast_cost.sh measures.
import random
import ./corridors { Corridor, Seconds, TravelTime }
import ./forecast { Forecast }
import ./forecast_helpers { forecast_of }
import ./level
import ./model { hall }
import ./round_trips

fn tenths(count: Int) -> TravelTime {
  TravelTime.of(Seconds.units(10 * count)) else panic("it's in range")
}

// Both teams start at one end, so every route is long. Only the far half of the line is watched, so
// the search for covered routes goes a long way too.
fn end_to_end(list: [Corridor]) -> Forecast {
  sightlines = List.filled_by(level.max_sightlines, at => (60 + at / 10, 100 + at % 10))
  forecast_of(list, objectives: [114, 115, 116, 117, 118, 119], sightlines: sightlines)
}

// A line of rooms that was drawn from its far end, with slower corridors that skip a room or two.
pub fn line_with_bypasses() -> Forecast {
  var list = List<Corridor>()
  for room in reverse 0..119 { list.push(hall(room, room + 1)) }
  for room in 0..118 { list.push(hall(room, room + 2, tenths(30 + room))) }
  for room in 0..63 { list.push(hall(room, room + 3, 20)) }
  end_to_end(list)
}

pub type Order = outward | inward | slowest_first | shuffled

// A line of rooms, and as many more corridors as are allowed, each of which goes up to `reach`
// rooms further. If that's 1, every room is a chokepoint.
pub fn drawn(order: Order, reach: Int) -> Forecast { end_to_end(corridors_drawn(order, reach)) }

// The same with a drop that every fastest route takes, so that each way home has to be searched
// for.
pub fn trips_with_a_drop(order: Order, reach: Int) -> Int {
  var list = corridors_drawn(order, reach)
  spare = list.find_where(it => it.time != 1) else panic("there are more than the line's")
  list[spare] = model.drop(1, 4, 0.1)
  trips = round_trips.all(end_to_end(list))
  expect trips.count(it => it.home is :other_way(_)) == 12
  trips.size
}

fn corridors_drawn(order: Order, reach: Int) -> List<Corridor> {
  var rng = random.new(reach), list = List.filled_by(119, room => hall(room, room + 1))
  while list.size < level.max_corridors {
    from = rng.below(119)
    to = min(from + 1 + rng.below(reach), 119)
    list.push(hall(from, to, tenths((to - from) * (5 + rng.below(100)))))
  }

  match order {
    :outward => list.sort_by(it => it.from)
    :inward => list.sort_by(it => -it.from)
    :slowest_first => list.sort_by(it => (-it.time.units, -it.from))
    :shuffled => rng.shuffle(edit list)
  }

  list
}
