// Both teams spreading out from their starting rooms at the same moment.
import ./corridors { Corridor, CorridorId, Hundredths, RoomId, Step }
import ./corridors { has_one_time_each_way, is_legal, legal_steps }
import ./routes { Spread, is_consistent, is_unbeaten, is_walkable }
import ./ties { best_spread, wins_its_ties }

pub table Team | label: Str {
  attackers    | "Attackers"
  defenders    | "Defenders"
}

pub fn Team.other(self) -> Team {
  claim result != self

  if self == :attackers { :defenders } else { :attackers }
}

// Who gets to a room first, and when. The team is none if they get there together.
pub data Arrival { team: Team?, time: Hundredths }

pub type Race {
  pub readonly steps: List<Step>,
  pub readonly attackers: Spread,
  pub readonly defenders: Spread,
}
  claim is_consistent(@steps, @attackers) and is_consistent(@steps, @defenders)
  claim has_one_time_each_way(@steps)

// A team that has no starting room yet gets nowhere.
pub spec fn is_fastest(steps: [Step], start: RoomId?, spread: Spread) -> Bool {
  room = start else return spread.routes.size == 0
  is_walkable(steps, room, spread) and is_unbeaten(steps, room, spread)
}

pub fn Race.new(by_id: Map<CorridorId, Corridor>, attackers: RoomId?, defenders: RoomId?) -> Race {
  claim every step: Step { result.steps.has(step) == is_legal(by_id, step) }
  claim is_fastest(result.steps, attackers, result.attackers)
  claim is_fastest(result.steps, defenders, result.defenders)
  claim if attackers is some(start) { wins_its_ties(by_id, result.steps, start, result.attackers) }
  claim if defenders is some(start) { wins_its_ties(by_id, result.steps, start, result.defenders) }

  steps = legal_steps(by_id)
  Race {
    steps,
    attackers: if attackers is some(start) { best_spread(by_id, steps, start) } else { Spread {} },
    defenders: if defenders is some(start) { best_spread(by_id, steps, start) } else { Spread {} },
  }
}

pub fn Race.spread(self, team: Team) -> read Spread {
  claim identical(result, if team == :attackers { @attackers } else { @defenders })

  match team {
    :attackers => @attackers
    :defenders => @defenders
  }
}

pub fn Race.time_to(self, team: Team, room: RoomId) -> Hundredths? {
  claim result == @spread(team).routes.get(room)?.time

  @spread(team).time_to(room)
}

pub fn Race.route_to(self, team: Team, room: RoomId) -> read routes.Route? {
  claim result == @spread(team).routes.get(room)

  @spread(team).routes.get(room)
}

// The team gets to the room, and the other gets there later or not at all.
pub spec fn holds(race: Race, team: Team, room: RoomId) -> Bool {
  time = race.time_to(team, room) else return false
  if race.time_to(team.other(), room) is some(other) { time < other }
}

pub fn Race.first_arrival(self, room: RoomId) -> Arrival? {
  claim every team: Team {
    holds(self, team, room) == (result is some(first) and first.team == team)
  }

  claim every team: Team {
    if @time_to(team, room) is some(time) { result is some(first) and first.time <= time }
  }

  claim if result is some(first) {
    @time_to(:attackers, room) == first.time or @time_to(:defenders, room) == first.time
  }

  match (@attackers.time_to(room), @defenders.time_to(room)) {
    (none, none) => none
    (some(time), none) => Arrival { team: :attackers, time }
    (none, some(time)) => Arrival { team: :defenders, time }
    (some(time), some(other)) if time < other => Arrival { team: :attackers, time }
    (some(other), some(time)) if time < other => Arrival { team: :defenders, time }
    (some(time), some(_)) => Arrival { team: none, time }
  }
}

pub type HeadStart = ahead(team: Team, margin: Hundredths) | tied | only(Team) | nobody

// Just one answer fits any pair of routes.
pub fn Race.head_start(self, room: RoomId) -> HeadStart {
  claim match result {
    :ahead(team, margin) => margin > 0
      and @route_to(team, room) is some(first)
      and @route_to(team.other(), room) is some(second)
      and first.time + margin == second.time
    :tied => @route_to(:attackers, room) is some(attack)
      and @route_to(:defenders, room) is some(defense)
      and attack.time == defense.time
    :only(team) => @route_to(team, room) is not none and @route_to(team.other(), room) is none
    :nobody => @route_to(:attackers, room) is none and @route_to(:defenders, room) is none
  }

  match (@attackers.time_to(room), @defenders.time_to(room)) {
    (none, none) => :nobody
    (some(_), none) => :only(:attackers)
    (none, some(_)) => :only(:defenders)
    (some(attack), some(defense)) if attack < defense => :ahead(:attackers, defense - attack)
    (some(attack), some(defense)) if defense < attack => :ahead(:defenders, attack - defense)
    (some(_), some(_)) => :tied
  }
}
