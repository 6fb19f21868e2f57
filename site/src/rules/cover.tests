import random
import ./corridors { Corridor, Kind, Seconds }
import ./forecast { Forecast }
import ./forecast_helpers { forecast_of }
import ./model { Sample, SightSample, Sketch, drop, hall }

// The attackers' first exposure, and the rooms that their covered route goes through.
fn attack(outlook: Forecast, goal: RoomId) -> (Exposure?, List<RoomId>?) {
  cover = outlook.cover(:attackers, goal) else panic("they can get there")
  (cover.exposure(), cover.route().map(route => route.steps.map(step => step.to)))
}

test "a tie is exposed, and a hundredth sooner isn't" {
  post = Seconds.units(each(199, 200, 201))
  outlook = forecast_of(
    [hall(0, 2, 2), hall(2, 3), hall(1, 4, post)],
    objectives: [3],
    sightlines: [(4, 2)],
  )
  expect attack(outlook, 3)
    == if post > 2 {
      (none, some([2, 3].list()))
    } else {
      (some(Exposure { room: 2, time: 200, watcher: 4 }), none)
    }
}

test "a team's start and its goal don't count, but another objective on its way does" {
  outlook =
    forecast_of([hall(0, 2), hall(2, 3)], objectives: [2, 3], sightlines: [(1, 0), (1, 2), (1, 3)])
  expect attack(outlook, 2) == (none, some([2].list()))
  expect attack(outlook, 3) == (some(Exposure { room: 2, time: 100, watcher: 1 }), none)
}

test "of two routes that are equally fast, it's enough that either is covered" {
  (seen, hidden) = each((2, 3), (3, 2))
  outlook = forecast_of(
    [hall(0, 2), hall(2, 4), hall(0, 3), hall(3, 4)],
    objectives: [4],
    sightlines: [(1, seen)],
  )
  expect attack(outlook, 4) == (none, some([hidden, 4].list()))
}

test "the watcher that's named is the one that's reached soonest" {
  list = [hall(0, 2, 9), hall(2, 3), drop(1, 4, 5), drop(1, 5, 3), drop(1, 6, 4)]
  expect attack(forecast_of(list, objectives: [3], sightlines: [(2, 4), (5, 2), (2, 6)]), 3).0
    == Exposure { room: 2, time: 900, watcher: 5 }
}

test "a team that starts on its goal is covered, even when it walks into the other" {
  outlook = forecast_of([hall(0, 1), hall(1, 2)], objectives: [0, 2], sightlines: [(3, 4)])
  expect attack(outlook, 0) == (none, some(List<RoomId>()))
  expect attack(outlook, 2) == (none, some([1, 2].list()))
}

// Compares each cover with all the walks that there are, and returns them.
fn checked_covers(sketch: Sketch) -> List<Cover> {
  (list, layout) = (sketch.list(), sketch.layout())
  outlook = Forecast(layout)
  var covers_found = List<Cover>()
  for (team, start, other) in [
    (Team.attackers, layout.attackers, layout.defenders),
    (Team.defenders, layout.defenders, layout.attackers),
  ] {
    enemy = model.times_from(list, other)
    for objective in outlook.objectives {
      walks = start.map(from => model.every_walk(list, from, objective.room)) else []
      reported = outlook.cover(team, objective.room)
      expect (reported is none) == (walks.is_empty() or layout.sightlines.is_empty())
      cover = reported else continue
      covers_found.push(cover)

      hidden = walks.filter(walk => model.exposures(walk, layout, enemy).is_empty())
      (least, least_hidden) = (walks.map(it => it.time).min(), hidden.map(it => it.time).min())
      expect cover.route()?.time == least_hidden
        and (cover is :covered(_)) == (least_hidden == least)
      if cover is :detour(_, route, delay) { expect route.time - delay == least }
      if cover.route() is some(route) { expect hidden.any(walk => follows(walk, route)) }

      // The exposure is on the very route that the report traces as the fastest.
      exposure = cover.exposure() else continue
      fastest = outlook.race.route_to(team, objective.room) else panic("there's a walk")
      walk = walks.first_where(it => follows(it, fastest)) else panic("it's one of them")
      seen = model.exposures(walk, layout, enemy)
      expect seen.has((exposure.time, exposure.room, exposure.watcher))
      expect seen.map(it => (it.0, enemy[it.2] else 0)).min()
        == (exposure.time, enemy[exposure.watcher] else -1)
    }
  }

  covers_found
}

fn follows(walk: model.Walk, route: Route) -> Bool {
  walk.used == route.steps.map(step => step.corridor)
}

test "the cover matches the model" (sketch: Sketch) { _ = checked_covers(sketch) }

// Generated maps seldom need a detour, so these are drawn to have many ways round.
test "the cover matches the model on busy maps, with plenty of each kind" {
  set_time_limit(60s)
  var dice = random.new(14), found = List<Cover>()
  for _ in 0..600 {
    samples = List.filled_by(11, _ => Sample {
      from: dice.below(6),
      to: dice.below(6),
      kind: Kind.all[dice.below(3)],
      time: 1 + dice.below(4),
      time_down: 1 + dice.below(4),
    })

    sightlines = List.filled_by(4, at => SightSample {
      from: dice.below(6),
      to: dice.below(6),
      is_blocked: at == 3,
    })

    found += checked_covers(Sketch {
      samples,
      twists: [],
      attackers: 0,
      defenders: 1,
      objectives: [0, 1, 2, 3, 4, 5],
      sightlines,
    })
  }

  expect found.count(it => it is :detour(_, _, _)) > 100
  expect found.count(it => it is :uncovered(_)) > 100 and found.count(it => it is :covered(_)) > 100
}
