import random
import ./corridors { Corridor, CorridorId, Kind }
import ./forecast_helpers { forecast_of }
import ./model { Sample, Sketch, drop, hall, ladder }

// The attackers' trip from room 0 to room 1.
fn trip_on(list: [Corridor]) -> RoundTrip {
  [trip] = all(forecast_of(list, objectives: [1], defenders: none)) else panic("there's just one")
  trip
}

fn corridors_of(route: Route) -> List<CorridorId> { route.steps.map(step => step.corridor) }

fn way_back(trip: RoundTrip) -> List<CorridorId>? { trip.home.route().map(it => corridors_of(it)) }

test "a ladder takes its time up one way, and its time down the other" {
  up = trip_on([hall(0, 2, 3), ladder(2, 1, 6, 2)])
  expect (up.out.time, up.home.route()?.time, up.time()) == (900, some(500), some(1400))
  down = trip_on([hall(0, 2, 3), ladder(1, 2, 6, 2)])
  expect (down.out.time, down.home.route()?.time, down.time()) == (500, some(900), some(1400))
}

test "a team comes home the way it came, even if another way is quicker" {
  trip = trip_on([hall(0, 1, 3), ladder(1, 0, 9, 2), drop(1, 0, 1)])
  expect trip.home is :same_way(_) and way_back(trip) == some([1]) and trip.time() == 1100
}

test "a team that went down a drop takes its fastest route home" {
  trip = trip_on([hall(0, 2, 2), drop(2, 1, 1), ladder(1, 2, 7, 3), hall(1, 3, 4), hall(3, 0, 4)])
  expect corridors_of(trip.out) == [0, 1]
  expect trip.home is :other_way(_) and way_back(trip) == some([3, 4]) and trip.time() == 1100
}

test "a closed corridor is no way home from a drop" {
  trip = trip_on([drop(0, 1, 1), Corridor { ..hall(0, 1, 5), is_closed: true }])
  expect trip.out.time == 100 and trip.home == :no_way and trip.time() is none
}

test "the round trips match the model, in order" (sketch: Sketch) {
  (list, layout) = (sketch.list(), sketch.layout())
  outlook = Forecast(layout)
  var expected = List<(RoomId, Team, Int, Int?, Int?, Bool)>()
  for goal in layout.objectives {
    for (team, place) in [(Team.attackers, layout.attackers), (Team.defenders, layout.defenders)] {
      start = place else continue
      out = model.least_time(list, start, goal) else continue
      if start == goal { continue }

      // Of routes that tie, the one that counts is the one that the objective's card traces.
      used = corridors_of(outlook.race.route_to(team, goal) else panic("it has a time"))
      home = model.time_home(list, used, start, goal)
      expect home == model.least_time_home(list, start, goal)
      is_same_way = used.all(id => list[id].kind != :drop)
      expected.push((goal, team, out, home, home.map(time => out + time), is_same_way))
    }
  }

  expect expected == all(outlook).map(
    it => (
      it.objective,
      it.team,
      it.out.time,
      it.home.route()?.time,
      it.time(),
      it.home is :same_way(_),
    )
  )
}

// Generated maps seldom have a tie that matters, so on these most routes out tie.
test "on maps full of ties, each trip is the model's quickest, in whatever order it's drawn" {
  set_time_limit(60s)
  var dice = random.new(26), choices = 0
  for _ in 0..1000 {
    var list = model.sampled(List.filled_by(10, _ => Sample {
      from: dice.below(6),
      to: dice.below(6),
      kind: [Kind.corridor, :ladder, :ladder, :ladder, :drop][dice.below(5)],
      time: 1 + dice.below(2),
      time_down: 1 + dice.below(4),
    }))

    out = model.least_time(list, 0, 1) else continue
    quickest = model.least_time_home(list, 0, 1).map(home => out + home)
    tied = model.every_walk(list, 0, 1).filter(walk => walk.time == out)
    if Set.of(tied.map(walk => model.time_home(list, walk.used, 0, 1))).size > 1 { choices += 1 }
    for _ in 0..4 {
      dice.shuffle(edit list)
      expect trip_on(list).time() == quickest
    }
  }

  expect choices > 100
}
