// Coming home the way that a path went. Ties between routes and round trips both go by this.
import ./corridors { Corridor, CorridorId, RoomId, Step, StepTime, is_legal }
import ./routes { Route, duration, leads }

pub spec fn has_a_drop(by_id: Map<CorridorId, Corridor>, path: [Step]) -> Bool {
  any step in path {
    by_id.get(step.corridor) is some(used) and used.kind == :drop
  }
}

// `back` takes the very corridors of `path`, from the last to the first, each the other way.
pub spec fn retraces(back: [Step], path: [Step]) -> Bool {
  back.size == path.size and every at, step in back {
    there = path[path.size - 1 - at]
    step.corridor == there.corridor and step.from == there.to and step.to == there.from
  }
}

// The time to take a step the other way, or none if it went down a drop.
pub fn time_back(by_id: Map<CorridorId, Corridor>, step: Step) -> StepTime? {
  used = try by_id.get(step.corridor)
  if step.from == used.from { (try used.time_back()).units } else { used.time.units }
}

pub spec type TimeHome = retraced(Int) | after_a_drop

// The time to come home the way that the path went. This is what `way_back` is checked against.
pub spec fn time_home(by_id: Map<CorridorId, Corridor>, path: [Step]) -> TimeHome {
  last = path.last() else return :retraced(0)
  :retraced(rest) = time_home(by_id, path[..path.size - 1]) else return :after_a_drop
  time = time_back(by_id, last) else return :after_a_drop
  :retraced(rest + time)
}

pub type WayBack = open(Route) | up_a_drop

pub fn way_back(by_id: Map<CorridorId, Corridor>, path: [Step]) -> WayBack {
  spec is_walkable = every step in path { is_legal(by_id, step) }
  claim match result {
    :open(back) => time_home(by_id, path) == :retraced(back.time)
      and retraces(back.steps, path)
      and back.time == duration(back.steps)
      and if is_walkable {
        every step in back.steps { is_legal(by_id, step) }
      }
    :up_a_drop => time_home(by_id, path) == :after_a_drop
  }

  claim if is_walkable { (result is :up_a_drop) == has_a_drop(by_id, path) }

  var back = Route { steps: [], time: 0 }
  for step in reverse path {
    spec left = path.size - back.steps.size

    invariant time_home(by_id, path) == match time_home(by_id, path[..left]) {
      :retraced(rest) => TimeHome.retraced(rest + back.time)
      :after_a_drop => :after_a_drop
    }

    time = time_back(by_id, step) else return :up_a_drop
    back.steps.push(Step { corridor: step.corridor, from: step.to, to: step.from, time })
    back.time += time
  }

  :open(back)
}

// A path that's retraced leads from its end to its start.
pub proof fn leads_back(allowed: [Step], path: [Step], back: [Step], start: RoomId, end: RoomId) {
  require leads(allowed, path, start, end) and retraces(back, path)
  require every step in back { allowed.has(step) }
  claim leads(allowed, back, end, start)

  leads_part_way_back(allowed, path, back, start, end, back.size)
}

proof fn leads_part_way_back(
  allowed: [Step],
  path: [Step],
  back: [Step],
  start: RoomId,
  end: RoomId,
  done: Int,
) {
  require leads(allowed, path, start, end) and retraces(back, path)
  require every step in back { allowed.has(step) }
  require 0 <= done <= back.size

  spec here = back[..done].last()?.to else end
  claim leads(allowed, back[..done], end, here)
    and leads(allowed, path[..path.size - done], start, here)

  decreases done

  if done > 0 {
    leads_part_way_back(allowed, path, back, start, end, done - 1)
  }
}

pub proof fn retraced_in(by_id: Map<CorridorId, Corridor>, path: [Step], back: [Step]) {
  require retraces(back, path)
  require every step in back { is_legal(by_id, step) }
  require every step in path { step.from != step.to }
  claim time_home(by_id, path) == :retraced(duration(back))

  if path.size > 0 { retraced_in(by_id, path[..path.size - 1], back[1..]) }
}

pub proof fn not_retraced(by_id: Map<CorridorId, Corridor>, path: [Step]) {
  require every step in path { is_legal(by_id, step) }
  claim if has_a_drop(by_id, path) { time_home(by_id, path) == :after_a_drop }

  if path.size > 0 { not_retraced(by_id, path[..path.size - 1]) }
}
