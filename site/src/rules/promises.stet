// What a designer relies on about sightlines and round trips, said in terms of the paths that
// players could take, and not of the arrival times that the forecast works from. Nothing here runs.
import ./corridors { RoomId, Step }
import ./cover { Threat, is_best_covered, is_covered, is_watched, threat_to }
import ./forecast { Access, Forecast, Objective }
import ./level { Layout }
import ./race { Team }
import ./round_trips { RoundTrip, WayHome, is_way_home }
import ./routes { Route, duration, is_passable, is_route, leads }
import ./sightlines { Sightline, SightlineId }
import ./trails

pub spec fn takes(outlook: Forecast, team: Team, path: [Step], room: RoomId) -> Bool {
  outlook.layout.start(team) is some(start) and leads(outlook.race.steps, path, start, room)
}

pub spec fn are_in_sight(outlook: Forecast, one: RoomId, other: RoomId) -> Bool {
  any _, line in outlook.layout.sightlines {
    not line.is_blocked
      and ((line.from, line.to) == (one, other) or (line.to, line.from) == (one, other))
  }
}

// However the teams get to the two ends of a sightline, one of them isn't there before first sight.
pub proof fn nobody_is_seen_before_first_sight(
  outlook: Forecast,
  attack: List<Step>,
  attackers_room: RoomId,
  defense: List<Step>,
  defenders_room: RoomId,
) {
  require takes(outlook, :attackers, attack, attackers_room)
  require takes(outlook, :defenders, defense, defenders_room)
  require are_in_sight(outlook, attackers_room, defenders_room)
  claim outlook.first_sight() is some(first)
    and first.time() <= max(duration(attack), duration(defense))
}

// However the enemy gets to a room that overlooks a covered route, the team has gone by.
pub proof fn nobody_sees_a_covered_route(
  outlook: Forecast,
  team: Team,
  objective: RoomId,
  enemy_path: List<Step>,
  watcher: RoomId,
) {
  require takes(outlook, team.other(), enemy_path, watcher)
  claim if outlook.cover(team, objective) is some(found) and found.route() is some(route) {
    every at, step in route.steps {
      step.to == objective
        or outlook.layout.start(team) == step.to
        or not are_in_sight(outlook, watcher, step.to)
        or duration(route.steps[..at + 1]) < duration(enemy_path)
    }
  }

  if outlook.cover(team, objective) is some(found)
      and found.route() is some(route)
      and outlook.layout.start(team) is some(start) {
    spec threat = threat_to(outlook.race, outlook.layout.sightlines, team)
    is_covered_throughout(threat, route.steps, start, objective)
  }
}

proof fn is_covered_throughout(threat: Threat, path: [Step], start: RoomId, goal: RoomId) {
  require is_covered(threat, path, start, goal)
  claim every at, step in path {
    step.to == start or step.to == goal or not is_watched(threat, step.to, duration(path[..at + 1]))
  }

  if path.size > 0 {
    is_covered_throughout(threat, path[..path.size - 1], start, goal)
  }
}

// The route that's traced can be walked, and it's missing only if no path is covered.
pub proof fn no_covered_route_is_missed(
  outlook: Forecast,
  team: Team,
  objective: RoomId,
  path: List<Step>,
) {
  require outlook.layout.objectives.has(objective) and not outlook.layout.sightlines.is_empty()
  require takes(outlook, team, path, objective)

  spec threat = threat_to(outlook.race, outlook.layout.sightlines, team)
  claim outlook.cover(team, objective) is some(found)
    and outlook.layout.start(team) is some(start)
    and is_best_covered(outlook.race.steps, threat, found.route(), start, objective)
    and if found.route() is some(route) { is_passable(outlook.layout.corridors, route.steps) }

  if outlook.cover(team, objective) is some(found)
      and found.route() is some(route)
      and outlook.layout.start(team) is some(start) {
    routes.never_climbs_a_drop(
      outlook.layout.corridors, outlook.race.steps, route.steps, start, objective,
    )
  }
}

// All that's said of an objective, apart from its cover.
pub spec fn without_cover(it: Objective) -> Objective {
  Objective {
    ..it,
    attackers: Access { ..it.attackers, cover: none },
    defenders: Access { ..it.defenders, cover: none },
  }
}

// Head starts are part of the race, and approaches and chokepoints are part of the objectives.
pub proof fn sightlines_change_no_other_figure(
  layout: Layout,
  others: Map<SightlineId, Sightline>,
) {
  claim if Forecast(layout) returns before {
    if Forecast(Layout { ..layout, sightlines: others }) returns after {
      after.race == before.race
        and after.meetings == before.meetings
        and after.objectives.map(it => without_cover(it))
          == before.objectives.map(it => without_cover(it))
        and after.rotations == before.rotations
    }
  }
}

// However the way home was chosen, both legs can really be walked, and neither climbs a drop.
pub proof fn no_round_trip_climbs_a_drop(outlook: Forecast, trip: RoundTrip) {
  require round_trips.all(outlook).has(trip)
  claim takes(outlook, trip.team, trip.out.steps, trip.objective)
  claim is_passable(outlook.layout.corridors, trip.out.steps)
  claim outlook.layout.start(trip.team) is some(start) and match trip.home {
    :same_way(back) | :other_way(back) => leads(
      outlook.race.steps, back.steps, trip.objective, start,
    ) and is_passable(outlook.layout.corridors, back.steps)
    :no_way => every path: List<Step> { not leads(outlook.race.steps, path, trip.objective, start) }
  }

  if outlook.layout.start(trip.team) is some(start) {
    spec by_id = outlook.layout.corridors
    routes.never_climbs_a_drop(by_id, outlook.race.steps, trip.out.steps, start, trip.objective)
    if trip.home.route() is some(back) {
      // The way home is made of legal steps too, so the same lemma covers it.
      routes.never_climbs_a_drop(by_id, outlook.race.steps, back.steps, trip.objective, start)
    }
  }
}

// A line's three times are those of the steps that are traced when it's clicked.
pub proof fn a_round_trip_adds_up(outlook: Forecast, trip: RoundTrip) {
  require round_trips.all(outlook).has(trip)
  claim if trails.behind(outlook, :round_trip(trip.team, trip.objective)) returns traced {
    traced.size >= 1
      and traced[0].steps == trip.out.steps
      and trip.out.time == duration(traced[0].steps)
      and (every it in traced { it.team == trip.team and it.time == duration(it.steps) })
      and match trip.home {
        :same_way(back) | :other_way(back) => traced.size == 2
          and traced[1].steps == back.steps
          and back.time == duration(traced[1].steps)
          and trip.time() is some(time)
          and time == trip.out.time + back.time
        :no_way => traced.size == 1 and trip.time() is none
      }
  }
}

// Of several routes that tie, it's the one that the team's time traces.
pub proof fn a_round_trip_goes_out_as_traced(outlook: Forecast, trip: RoundTrip) {
  require round_trips.all(outlook).has(trip)
  claim if trails.behind(outlook, :fastest(trip.team, trip.objective)) returns traced {
    traced.size == 1 and traced[0].steps == trip.out.steps
  }
}

// No other route out that's just as fast gets the team home sooner. With `round_trips.to`'s claims,
// that leaves a trip just one possible time, which the order of the corridors has no part in.
pub proof fn no_tied_route_has_a_quicker_trip(
  outlook: Forecast,
  trip: RoundTrip,
  start: RoomId,
  out: Route,
  home: WayHome,
) {
  require round_trips.all(outlook).has(trip) and outlook.layout.start(trip.team) == start
  require is_route(outlook.race.steps, out, start, trip.objective) and out.time == trip.out.time
  require is_way_home(outlook, home, out, start, trip.objective)
  claim if home.route() is some(back) { trip.home.route() is some(own) and own.time <= back.time }

  round_trips.home_as_weighed(outlook, trip.team, trip.out, trip.home, start, trip.objective)
  round_trips.home_as_weighed(outlook, trip.team, out, home, start, trip.objective)
}
