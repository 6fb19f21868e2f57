// Everything that the page predicts about a map. The views read their figures from here.
import ./approaches { Approaches, are_all_there_are, separate_approaches }
import ./chokepoints { is_chokepoint }
import ./contact { can_touch_before }
import ./corridors { Hundredths, RoomId, Step, is_legal }
import ./cover { Cover, is_cover_to }
import ./level { Layout }
import ./meetings { Meeting, has_met_by, has_met_by_room, has_them_all, is_at_the_front, is_real }
import ./race { Race, Team, is_fastest }
import ./routes { Route, is_best, is_passable, leads }
import ./sightings { Sighting, are_all_sightings, shows_at }
import ./ties { wins_its_ties }

// One team's figures for one objective. Its route there, like its route to any room, is the Race's,
// so an arrival time, a round trip and an exposure all go by the same one.
pub data Access {
  approaches: Approaches = Approaches {},
  chokepoints: List<RoomId> = [],
  // It's none if the team can't get there, or the map has no sightlines.
  cover: Cover? = none,
}

pub data Objective { key room: RoomId, attackers: Access, defenders: Access }

// The fastest way from one objective to another, which may not be the way back.
pub data Rotation { from: RoomId, to: RoomId, route: Route? }

// The claims here are the page's rules. They hold for any Forecast that a view can be given.
pub type Forecast {
  pub readonly layout: Layout,
  pub readonly race: Race,
  pub readonly meetings: List<Meeting>,
  pub readonly objectives: List<Objective>,
  pub readonly rotations: List<Rotation>,
  pub readonly sightings: List<Sighting>,
}
  claim every step: Step { @race.steps.has(step) == is_legal(@layout.corridors, step) }
  claim every team: Team {
    is_fastest(@race.steps, @layout.start(team), @race.spread(team))
  }
  claim every team: Team {
    if @layout.start(team) is some(start) {
      wins_its_ties(@layout.corridors, @race.steps, start, @race.spread(team))
    }
  }
  claim @objectives.map(it => it.room) == @layout.objectives
  claim every it in @objectives {
    every team: Team {
      keeps_the_rules(@layout, @race, team, it.room, it.access(team))
    }
  }
  claim every it in @meetings { is_real(@race, it) and is_at_the_front(@race, it) }
  claim has_them_all(@race, @meetings) and @meetings.all_distinct(it => it)
  claim every at in 1..@meetings.size { @meetings[at - 1].time <= @meetings[at].time }
  claim every room: RoomId { has_met_by_room(@race, @meetings, room) }
  claim are_all_rotations(@race.steps, @layout.objectives, @rotations)
  claim are_all_sightings(@race, @layout.sightlines, @sightings)

pub spec fn keeps_the_rules(
  layout: Layout,
  race: Race,
  team: Team,
  end: RoomId,
  access: Access,
) -> Bool {
  steps = race.steps
  from = layout.start(team) else return access == Access {}
  is_best(steps, race.route_to(team, end), from, end)
    and is_cover_to(race, layout.sightlines, team, from, end, access.cover)
    and (if from == end {
      access.approaches == Approaches {}
    } else {
      are_all_there_are(steps, access.approaches, from, end)
    })
    and every room: RoomId {
      access.chokepoints.has(room) == is_chokepoint(steps, from, end, room)
    }
}

pub spec fn has_rotation(list: [Rotation], from: RoomId, to: RoomId) -> Bool {
  any it in list { it.from == from and it.to == to }
}

pub spec fn is_rotation(steps: [Step], rooms: [RoomId], it: Rotation) -> Bool {
  opaque
  rooms.has(it.from)
    and rooms.has(it.to)
    and it.from != it.to
    and is_best(steps, it.route, it.from, it.to)
}

// The list has the fastest way from each of the rooms to each other one, and nothing else.
pub spec fn are_all_rotations(steps: [Step], rooms: [RoomId], list: [Rotation]) -> Bool {
  (every it in list { is_rotation(steps, rooms, it) }) and every from in rooms {
    every to in rooms { from == to or has_rotation(list, from, to) }
  }
}

pub fn Forecast.new(layout: Layout) -> Forecast {
  claim identical(result.layout, layout)

  both = Race(layout.corridors, layout.attackers, layout.defenders)
  Forecast {
    layout,
    meetings: meetings.meetings(both),
    objectives: objectives_of(layout, both),
    rotations: rotations_among(both.steps, layout.objectives),
    sightings: sightings.sightings(both, layout.sightlines),
    race: both,
  }
}

fn objectives_of(layout: Layout, both: Race) -> List<Objective> {
  proved require every team: Team {
    is_fastest(both.steps, layout.start(team), both.spread(team))
  }

  claim result.map(it => it.room) == layout.objectives
  claim every it in result {
    every team: Team {
      keeps_the_rules(layout, both, team, it.room, it.access(team))
    }
  }

  attack = accesses_for(layout, both, :attackers)
  defense = accesses_for(layout, both, :defenders)
  List.filled_by(layout.objectives.size, at => Objective {
    room: layout.objectives[at],
    attackers: attack[at],
    defenders: defense[at],
  })
}

// The team's figures for each objective, in order.
fn accesses_for(layout: Layout, both: Race, team: Team) -> List<Access> {
  proved require is_fastest(both.steps, layout.start(team), both.spread(team))
  claim result.size == layout.objectives.size
  claim every at, end in layout.objectives { keeps_the_rules(layout, both, team, end, result[at]) }

  from = layout.start(team) else return layout.objectives.map(_ => Access {})
  covers = cover.covers(both, layout.sightlines, team, from, layout.objectives)
  layout.objectives.map(end => Access {
    approaches: if from == end {
      Approaches {}
    } else {
      separate_approaches(both.steps, from, end)
    },
    chokepoints: chokepoints.chokepoints(both.steps, from, end),
    cover: covers.get(end),
  })
}

fn rotations_among(steps: [Step], rooms: [RoomId]) -> List<Rotation> {
  claim are_all_rotations(steps, rooms, result)

  var rotations = List<Rotation>()
  for row, from in rooms {
    invariant every done in rooms[..row] {
      every to in rooms { done == to or has_rotation(rotations, done, to) }
    }

    for to in rooms {
      invariant every it in rotations { is_rotation(steps, rooms, it) }

      if from != to {
        rotations.push(Rotation { from, to, route: routes.fastest(steps, from, to) })
      }
    }
  }

  rotations
}

// Whichever figure a route is behind, it never climbs a drop or passes through a closed corridor.
pub proof fn no_route_climbs_a_drop(outlook: Forecast) {
  spec by_id = outlook.layout.corridors
  claim every spread in [outlook.race.attackers, outlook.race.defenders] {
    every _, route in spread.routes { is_passable(by_id, route.steps) }
  }

  claim every it in outlook.objectives {
    every access in [it.attackers, it.defenders] {
      every route in access.approaches.routes { is_passable(by_id, route.steps) }
    }
  }

  claim every it in outlook.rotations {
    if it.route is some(route) { is_passable(by_id, route.steps) }
  }

  prove every path: List<Step> {
    every start: RoomId {
      every end: RoomId {
        if leads(outlook.race.steps, path, start, end) { is_passable(by_id, path) }
      }
    }
  } by {
    routes.never_climbs_a_drop(by_id, outlook.race.steps, path, start, end)
  }
}

// The first moment at which the teams could touch, rounded down, or none if they never could.
pub fn Forecast.first_contact(self) -> Hundredths? {
  claim if result is some(time) {
    any it in @meetings { it.time == time }
  }

  claim every it in @meetings { result is some(time) and time <= it.time }
  claim if result is some(time) {
    not can_touch_before(@race, time) and can_touch_before(@race, time + 1)
  }

  claim if result is none {
    every deadline: Int { not can_touch_before(@race, deadline) }
  }

  prove every deadline: Int {
    if can_touch_before(@race, deadline) { has_met_by(@meetings, deadline - 1) }
  } by {
    contact.no_touch_before_a_meeting(@race, @meetings, deadline)
  }

  first = try @meetings.first()
  proof contact.a_meeting_is_a_touch(@race, first)
  first.time
}

pub type FirstSight = along(Sighting) | at_contact(Hundredths)

pub fn FirstSight.time(self) -> Hundredths {
  claim if self is :along(it) { result == it.time() } else { self == :at_contact(result) }

  match self {
    :along(sighting) => sighting.time()
    :at_contact(time) => time
  }
}

// It's none if the teams can neither see each other nor meet.
pub fn Forecast.first_sight(self) -> FirstSight? {
  claim match result {
    some(:along(it)) => @sightings.has(it) and not can_touch_before(@race, it.time() + 1)
    some(:at_contact(time)) => @first_contact() == time
    none => @first_contact() is none
  }

  claim if @first_contact() is some(contact) { result is some(first) and first.time() <= contact }
  claim every _, line in @layout.sightlines {
    every moment: Int {
      if shows_at(@race, line, moment) { result is some(first) and first.time() <= moment }
    }
  }

  contact = @first_contact()
  earliest = @sightings.first() else return :at_contact(try contact)
  if contact is some(time) and time <= earliest.time() {
    :at_contact(time)
  } else {
    :along(earliest)
  }
}

// It's none if the room isn't an objective.
pub fn Forecast.access(self, team: Team, room: RoomId) -> read Access? {
  claim (result is none) == not @layout.objectives.has(room)
  claim if result is some(found) {
    any it in @objectives { it.room == room and identical(it.access(team), found) }
  }

  (try @objectives.first_where(it => it.room == room)).access(team)
}

pub fn Forecast.cover(self, team: Team, objective: RoomId) -> read Cover? {
  (try @access(team, objective)).cover
}

pub fn Objective.access(self, team: Team) -> read Access {
  claim result == if team == :attackers { @attackers } else { @defenders }

  match team {
    :attackers => @attackers
    :defenders => @defenders
  }
}

// A team, and an objective that it can't reach without some room.
pub data CutOff { team: Team, objective: RoomId }

pub spec fn lists(found: Map<RoomId, List<CutOff>>, room: RoomId, cut: CutOff) -> Bool {
  found.get(room) is some(cuts) and cuts.has(cut)
}

spec fn cuts_off(objectives: [Objective], room: RoomId, cut: CutOff) -> Bool {
  any it in objectives {
    it.room == cut.objective and it.access(cut.team).chokepoints.has(room)
  }
}

// The team can get to the objective, and couldn't without the room.
pub spec fn is_cut_off(outlook: Forecast, room: RoomId, cut: CutOff) -> Bool {
  outlook.layout.objectives.has(cut.objective)
    and outlook.layout.start(cut.team) is some(from)
    and is_chokepoint(outlook.race.steps, from, cut.objective, room)
}

// Each chokepoint, with what removing it would do.
pub fn Forecast.chokepoints(self) -> Map<RoomId, List<CutOff>> {
  claim every _, cuts in result { not cuts.is_empty() }
  claim every room: RoomId {
    every cut: CutOff { lists(result, room, cut) == is_cut_off(self, room, cut) }
  }

  var found = Map<RoomId, List<CutOff>>()
  for at, objective in @objectives {
    invariant every room: RoomId {
      every cut: CutOff {
        lists(found, room, cut) == cuts_off(@objectives[..at], room, cut)
      }
    }

    add_cuts(edit found, objective, :attackers)
    add_cuts(edit found, objective, :defenders)
  }

  found
}

fn add_cuts(edit found: Map<RoomId, List<CutOff>>, objective: Objective, team: Team) {
  added = CutOff { team, objective: objective.room }
  rooms = objective.access(team).chokepoints
  for at, chokepoint in rooms {
    invariant every room: RoomId {
      every cut: CutOff {
        lists(found, room, cut)
          == (lists(old found, room, cut) or (cut == added and rooms[..at].has(room)))
      }
    }

    found.get_or_insert(chokepoint, []).push(added)
  }
}
