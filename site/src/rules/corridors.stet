// Corridors, and the steps that a player can take along them.
import json { Json }

pub type RoomId = Int
pub type CorridorId = Int

// Times are added up in whole hundredths of a second, so that a tie is exactly a tie.
pub type Hundredths = Int

pub type Seconds = Decimal(2)
pub type TravelTime = Seconds where 0.1 <= it <= 600, "Enter a time from 0.1 to 600 seconds."

// A `where` can't name a constant, so the page has this copy of its message.
pub const travel_time_hint = "Enter a time from 0.1 to 600 seconds."

test "the hint is the type's own message" {
  _ = json.decode<TravelTime>("601") catch problem {
    expect "{problem}".contains(travel_time_hint)
    return
  }

  panic("601 seconds is too long")
}

pub table Kind | label: Str {
  corridor     | "Corridor"
  drop         | "Drop"
  ladder       | "Ladder"
}

pub Kind is Json

// A drop falls from `from` to `to`, and a ladder climbs from `from` to `to`. Only a ladder uses
// `time_down`.
pub data Corridor {
  from: RoomId,
  to: RoomId,
  kind: Kind = :corridor,
  time: TravelTime,
  time_down: TravelTime = 3,
  is_closed: Bool = false,
}

pub Corridor is Json

pub fn Corridor.touches(self, room: RoomId) -> Bool { @from == room or @to == room }

pub fn Corridor.reverse(edit self) { (@from, @to) = (@to, @from) }

// A drop and a ladder run opposite ways, so one has to be turned round to become the other.
pub fn Corridor.change_kind(edit self, kind: Kind) {
  if (@kind, kind) is (:drop, :ladder) | (:ladder, :drop) {
    @reverse()
    (@time, @time_down) = (@time_down, @time)
  }

  @kind = kind
}

// The time from `to` back to `from`, or none if there's no way back.
pub fn Corridor.time_back(self) -> TravelTime? {
  match @kind {
    :corridor => @time
    :ladder => @time_down
    :drop => none
  }
}

// The top, the bottom and the time from one to the other. A plain corridor is level.
pub spec fn way_down(corridor: Corridor) -> (RoomId, RoomId, TravelTime)? {
  match corridor.kind {
    :corridor => none
    :drop => (corridor.from, corridor.to, corridor.time)
    :ladder => (corridor.to, corridor.from, corridor.time_down)
  }
}

pub type StepTime = Int where 10 <= it <= 60_000

// One trip along one corridor, with its time in hundredths of a second.
pub data Step { corridor: CorridorId, from: RoomId, to: RoomId, time: StepTime }

// The rule of movement, on which every other claim rests.
pub spec fn allows(corridor: Corridor, step: Step) -> Bool {
  goes_forward = step.from == corridor.from and step.to == corridor.to
  goes_back = step.from == corridor.to and step.to == corridor.from
  not corridor.is_closed
    and ((goes_forward and step.time == corridor.time.units)
      or (goes_back and corridor.kind == :corridor and step.time == corridor.time.units)
      or (goes_back and corridor.kind == :ladder and step.time == corridor.time_down.units))
}

pub spec fn is_legal(corridors: Map<CorridorId, Corridor>, step: Step) -> Bool {
  corridors.get(step.corridor) is some(corridor) and allows(corridor, step)
}

// A corridor takes just one time in each direction.
pub spec fn has_one_time_each_way(steps: [Step]) -> Bool {
  every a in steps {
    every b in steps {
      if a.corridor == b.corridor and a.from == b.from and a.to == b.to and a.from != a.to {
        a.time == b.time
      }
    }
  }
}

// Every step that a player can take, and no other.
pub fn legal_steps(corridors: Map<CorridorId, Corridor>) -> List<Step> {
  claim every step: Step { result.has(step) == is_legal(corridors, step) }
  claim has_one_time_each_way(result)

  var steps = List<Step>()
  for id, corridor in corridors {
    invariant every step: Step {
      steps.has(step) == (is_legal(corridors, step) and not _rest.has(step.corridor))
    }

    if corridor.is_closed { continue }
    (from, to) = (corridor.from, corridor.to)
    steps.push(Step { corridor: id, from, to, time: corridor.time.units })
    if corridor.time_back() is some(time) {
      steps.push(Step { corridor: id, from: to, to: from, time: time.units })
    }
  }

  steps
}
