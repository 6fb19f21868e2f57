// How the page words its figures.
import ./names
import ./rules/corridors { Corridor, Hundredths, Step }
import ./rules/cover { Cover, Exposure }
import ./rules/forecast { CutOff }
import ./rules/level { Level }
import ./rules/meetings { Fraction, Place }
import ./rules/race { HeadStart, Team }
import ./rules/round_trips { RoundTrip }
import ./rules/sightings { Sighting }
import ./rules/sightlines { Sightline }
import ./rules/warnings { Problem }

// A time in seconds, with no more decimals than it needs.
pub fn figure(time: Hundredths) -> Text {
  (whole, hundredths) = (time / 100, time % 100)
  if hundredths == 0 { return "{whole}" }
  if hundredths % 10 == 0 {
    "{whole}.{hundredths / 10}"
  } else {
    "{whole}.{hundredths.zero_pad(2)}"
  }
}

pub fn seconds(time: Hundredths) -> Text { "{figure(time)} s" }

expect [0, 5, 450, 1125, 2000].map(time => seconds(time))
  == ["0 s", "0.05 s", "4.5 s", "11.25 s", "20 s"]

// This is only spoken, so its names need no isolating.
pub fn corridor_name(map: Level, corridor: Corridor) -> Text {
  "{corridor.kind.label} from {map.room_name(corridor.from)} to {map.room_name(corridor.to)}"
}

pub fn corridor_label(corridor: Corridor) -> Text {
  if corridor.is_closed { return "closed" }
  if corridor.kind != :ladder { return seconds(corridor.time.units) }
  "↑{figure(corridor.time.units)} ↓{seconds(corridor.time_down.units)}"
}

pub fn sightline_name(map: Level, line: Sightline) -> Text {
  "Sightline between {names.room(map, line.from)} and {names.room(map, line.to)}"
}

pub fn posts(map: Level, sighting: Sighting) -> Text {
  (attack, defense) = (sighting.attackers.room, sighting.defenders.room)
  "Attackers in {names.room(map, attack)}, defenders in {names.room(map, defense)}"
}

pub fn lead(first: (Team, Hundredths)?) -> Text {
  (team, margin) = first else return "They get there together"
  head_start(:ahead(team, margin))
}

pub fn place(map: Level, where_they_meet: Place) -> Text {
  match where_they_meet {
    :room(room) => "Both teams reach {names.room(map, room)} together"
    :head_on(step, share) => {
      (from, to) = (names.room(map, step.from), names.room(map, step.to))
      "{percent(share)}% of the way from {from} to {to}"
    }
    :landing(step, team) =>
      "{team.label} drop from {names.room(map, step.from)} into {names.room(map, step.to)}"
  }
}

// A meeting in a corridor is never quite at either end, so it isn't rounded to 0% or 100%.
fn percent(share: Fraction) -> Int {
  ((200 * share.part + share.whole) / (2 * share.whole)).clamp(1, 99)
}

expect [1, 200, 400, 599].map(part => percent(Fraction { part, whole: 600 })) == [1, 33, 67, 99]

pub fn head_start(lead: HeadStart) -> Text {
  match lead {
    :ahead(team, margin) => "{team.label} first by {seconds(margin)}"
    :tied => "Dead heat"
    :only(team) => "{team.label} only"
    :nobody => "Out of reach"
  }
}

pub fn cover_line(map: Level, found: Cover) -> Text {
  match found {
    :covered(_) => "Covered"
    :detour(exposure, route, delay) => {
      longer = "{seconds(route.time)}, which is {seconds(delay)} longer"
      "{exposed(map, exposure)}. A covered route takes {longer}."
    }
    :uncovered(exposure) => "{exposed(map, exposure)}, with no covered route."
  }
}

fn exposed(map: Level, it: Exposure) -> Text {
  "Exposed in {names.room(map, it.room)} at {seconds(it.time)} from {names.room(map, it.watcher)}"
}

pub fn legs(trip: RoundTrip) -> Text {
  out = "{seconds(trip.out.time)} out"
  match trip.home {
    :same_way(home) => "{out}, {seconds(home.time)} home"
    :other_way(home) =>
      "{out}, {seconds(home.time)} home by another way, as a drop can’t be climbed"
    :no_way => "{out}, down a drop that can’t be climbed"
  }
}

pub fn cut_off(map: Level, cuts: [CutOff]) -> Text {
  var parts = List<Text>()
  for team in Team.all {
    sites = cuts.filter(cut => cut.team == team).map(cut => names.room(map, cut.objective))
    if not sites.is_empty() {
      parts.push("the {team.name} can’t reach {sites.join(" or ")}")
    }
  }

  "Without it, {parts.join(", and ")}."
}

pub fn rooms_along(map: Level, steps: [Step]) -> Text {
  first = steps.first() else return ""
  "{names.room(map, first.from)} → {steps.map(step => names.room(map, step.to)).join(" → ")}"
}

pub fn problem(kind: Problem) -> Text {
  match kind {
    :starts_in_sight => "has a sightline to the defenders’ start, so the starts see each other."
    :out_of_reach(team) => "can’t be reached by the {team.name}."
    :attackers_first => "is reached by the attackers before anyone can defend it."
    :one_approach => "has just one approach for the attackers."
    :defenders_exposed => "has no covered route for the defenders."
    :pit => "is a trap. Whoever drops in can’t get to any start or objective."
    :unused => "can’t be reached by either team."
  }
}
