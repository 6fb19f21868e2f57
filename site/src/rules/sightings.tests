import ./forecast { FirstSight, Forecast }
import ./forecast_helpers { forecast_of }
import ./level { Layout }
import ./model { Sketch, drop, hall }

// The sightline between rooms 2 and 3, drawn each way round.
fn sighted(list: [corridors.Corridor]) -> Forecast {
  forecast_of(list, sightlines: [each((2, 3), (3, 2))])
}

test "the sooner way round counts, even if that isn't where the attackers get first" {
  [it] = sighted([drop(0, 2, 1), drop(0, 3, 5), drop(1, 2, 3), drop(1, 3, 9)]).sightings
    else panic("there's one")
  expect (it.time(), it.attackers.room, it.defenders.room) == (500, 3, 2)
  expect it.lead() == (Team.defenders, 200)
}

test "if both ways round tie, the attackers are in the room that they reach sooner" {
  [it] = sighted([drop(0, 2, 4), drop(0, 3, 1), drop(1, 2, 9), drop(1, 3, 9)]).sightings
    else panic("there's one")
  expect (it.time(), it.attackers.room, it.lead()) == (900, 3, some((Team.attackers, 800)))
}

test "a sightline is first sight only if it's sooner than first contact" {
  time = corridors.Seconds.units(each(499, 500, 501))
  outlook = sighted([hall(0, 1, 10), drop(0, 2, time), drop(1, 3, 1)])
  expect outlook.first_sight()
    == if time < 5 { FirstSight.along(outlook.sightings[0]) } else { :at_contact(500) }
}

test "there's no first sight if the teams neither meet nor see each other" {
  expect sighted([hall(0, 2), hall(0, 3)]).first_sight() is none
}

test "the sightings and first sight match the model, with each sightline listed once" (
  sketch: Sketch,
) {
  layout = sketch.layout()
  attack = model.times_from(sketch.list(), layout.attackers)
  defense = model.times_from(sketch.list(), layout.defenders)
  outlook = Forecast(layout)
  var times = List<Int>()
  for id, line in layout.sightlines {
    listed = outlook.sightings.filter(it => it.sightline == id)
    time = model.sight_time(line, attack, defense) else {
      expect listed.is_empty()
      continue
    }

    [it] = listed else panic("it's listed once")
    expect it.time() == time
      and Set.of([it.attackers.room, it.defenders.room]) == Set.of([line.from, line.to])
    expect attack[it.attackers.room] == it.attackers.time
    expect defense[it.defenders.room] == it.defenders.time
    times.push(time)
  }

  expect outlook.sightings.map(it => it.time()) == times.sorted()
  if outlook.first_contact() is some(contact) { times.push(contact) }
  expect outlook.first_sight()?.time() == times.min()
}

test "sightlines change none of the other figures" (sketch: Sketch) {
  (seen, unseen) =
    (Forecast(sketch.layout()), Forecast(Layout { ..sketch.layout(), sightlines: Map() }))
  expect seen.race == unseen.race and seen.meetings == unseen.meetings
  expect seen.rotations == unseen.rotations
  var objectives = copy seen.objectives
  for edit it in objectives { (it.attackers.cover, it.defenders.cover) = (none, none) }
  expect objectives == unseen.objectives
}
