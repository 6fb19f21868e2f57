// What first contact means, said without the list of meetings: it's the first moment at which one
// spot on the map is within reach of both teams. Nothing here runs.
import ./corridors { RoomId, Step }
import ./meetings { Fraction, Meeting, arrive_together, has_met_by, has_met_by_room, has_them_all }
import ./meetings { is_at_the_front, is_real, is_reverse, marks }
import ./race { Race, holds }
import ./routes { Spread, arrives_by }

// The team can be `part / whole` of the way along the step before the deadline.
pub spec fn passes_before(
  spread: Spread,
  step: Step,
  part: Int,
  whole: Int,
  deadline: Int,
) -> Bool {
  spread.routes.get(step.from) is some(route)
    and route.time * whole + step.time * part < deadline * whole
}

// Both teams can get to one spot in a corridor, from opposite ends or from the same one. The spot
// is at this share of the attackers' step.
pub spec fn touch_inside(
  race: Race,
  attack: Step,
  defense: Step,
  share: Fraction,
  deadline: Int,
) -> Bool {
  (part, whole) = (share.part, share.whole)
  are_facing = defense.from == attack.to and defense.to == attack.from
  defense.corridor == attack.corridor
    and 0 <= part <= whole
    and passes_before(race.attackers, attack, part, whole, deadline)
    and ((are_facing and passes_before(race.defenders, defense, whole - part, whole, deadline))
      or (defense.from == attack.from
        and passes_before(race.defenders, defense, part, whole, deadline)))
}

pub spec fn touch_in_room(race: Race, room: RoomId, deadline: Int) -> Bool {
  arrives_by(race.attackers, room, deadline - 1) and arrives_by(race.defenders, room, deadline - 1)
}

pub spec fn can_touch_before(race: Race, deadline: Int) -> Bool {
  (any room: RoomId { touch_in_room(race, room, deadline) }) or any attack in race.steps {
    any defense in race.steps {
      any share: Fraction { touch_inside(race, attack, defense, share, deadline) }
    }
  }
}

pub proof fn a_meeting_is_a_touch(race: Race, meeting: Meeting) {
  require is_real(race, meeting)
  claim can_touch_before(race, meeting.time + 1)

  match meeting.place {
    :room(room) => prove touch_in_room(race, room, meeting.time + 1)
    :landing(step, _) => prove touch_in_room(race, step.to, meeting.time + 1)
    :head_on(step, share) => prove any back in race.steps {
      touch_inside(race, step, back, share, meeting.time + 1)
    }
  }
}

pub proof fn no_touch_before_a_meeting(race: Race, found: [Meeting], deadline: Int) {
  require every it in found { is_real(race, it) and is_at_the_front(race, it) }
  require has_them_all(race, found)
  require every room: RoomId { has_met_by_room(race, found, room) }
  claim if can_touch_before(race, deadline) { has_met_by(found, deadline - 1) }

  prove every attack in race.steps {
    every defense in race.steps {
      every share: Fraction {
        if touch_inside(race, attack, defense, share, deadline) { has_met_by(found, deadline - 1) }
      }
    }
  } by {
    met_by_then(race, found, attack, defense, share, deadline)
  }
}

// Unless the teams have both been in a room at one end, each holds its own end, and the corridor
// has a meeting.
proof fn met_by_then(
  race: Race,
  found: [Meeting],
  attack: Step,
  defense: Step,
  share: Fraction,
  deadline: Int,
) {
  require every it in found { is_real(race, it) and is_at_the_front(race, it) }
  require has_them_all(race, found)
  require has_met_by_room(race, found, attack.from) and has_met_by_room(race, found, defense.from)
  require race.steps.has(attack) and race.steps.has(defense)
  require touch_inside(race, attack, defense, share, deadline)
  claim has_met_by(found, deadline - 1)

  prove arrives_by(race.attackers, attack.from, deadline - 1)
  prove arrives_by(race.defenders, defense.from, deadline - 1)

  if holds(race, :attackers, attack.from) and holds(race, :defenders, defense.from) {
    prove any it in found { marks(race, it, attack) }
    if found.first_where(it => marks(race, it, attack)) is some(meeting)
        and meeting.place is :head_on(_, met) {
      prove arrive_together(race, attack, defense, met, meeting.time)
      one_of_them_has_passed(race, attack, defense, met, meeting.time, share, deadline)
    }
  }
}

// To get to any other spot, one of the teams has to pass the one where they meet.
proof fn one_of_them_has_passed(
  race: Race,
  attack: Step,
  defense: Step,
  met: Fraction,
  time: Int,
  share: Fraction,
  deadline: Int,
) {
  require arrive_together(race, attack, defense, met, time)
  require 0 <= share.part <= share.whole
  require passes_before(race.attackers, attack, share.part, share.whole, deadline)
  require passes_before(race.defenders, defense, share.whole - share.part, share.whole, deadline)
  claim time < deadline

  if race.attackers.time_to(attack.from) is some(a)
      and race.defenders.time_to(defense.from) is some(d) {
    if met.part * share.whole <= share.part * met.whole {
      further_is_later(
        attack.time,
        met.part,
        met.whole,
        time - a,
        share.part,
        share.whole,
        deadline - a,
      )
    } else {
      further_is_later(
        defense.time,
        met.whole - met.part,
        met.whole,
        time - d,
        share.whole - share.part,
        share.whole,
        deadline - d,
      )
    }
  }
}

proof fn further_is_later(
  length: Int,
  near: Int,
  near_whole: Int,
  time: Int,
  far: Int,
  far_whole: Int,
  deadline: Int,
) {
  require length > 0 and near_whole > 0 and far_whole > 0
  require near * far_whole <= far * near_whole
  require time * near_whole <= length * near and length * far < deadline * far_whole
  claim time < deadline

  mul_monotonic(time * near_whole, length * near, far_whole)
  mul_monotonic(near * far_whole, far * near_whole, length)
}
