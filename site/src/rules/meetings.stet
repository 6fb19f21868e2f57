// Where the two teams run into each other. Together these places make the front line, and the
// earliest of them is first contact.
import ./corridors { Hundredths, RoomId, Step }
import ./race { Arrival, Race, Team, holds }

pub data Fraction { part: Int, whole: Int }

pub type Place =
  // Both teams come into a room at the same moment.
  | room(RoomId)
  // They meet face to face, when the attackers have gone this share of their step.
  | head_on(step: Step, share: Fraction)
  // A team drops into a room that the other already holds.
  | landing(step: Step, team: Team)

// A time that falls between two hundredths of a second is rounded down.
pub data Meeting { time: Hundredths, place: Place }

// Both teams can be at the meeting's place at its time.
pub spec fn is_real(race: Race, meeting: Meeting) -> Bool {
  match meeting.place {
    :room(room) =>
      race.attackers.time_to(room) == meeting.time and race.defenders.time_to(room) == meeting.time
    :head_on(step, share) => race.steps.has(step) and any back in race.steps {
      is_reverse(back, step) and arrive_together(race, step, back, share, meeting.time)
    }
    :landing(step, team) => race.steps.has(step)
      and race.time_to(team, step.from) is some(jump)
      and jump + step.time == meeting.time
      and race.time_to(team.other(), step.to) is some(held)
      and held < meeting.time
  }
}

// The times here are multiplied by `share.whole`, which keeps them exact.
pub spec fn arrive_together(
  race: Race,
  step: Step,
  back: Step,
  share: Fraction,
  time: Hundredths,
) -> Bool {
  attackers_enter = race.attackers.time_to(step.from) else return false
  defenders_enter = race.defenders.time_to(back.from) else return false
  attackers_arrive = attackers_enter * share.whole + step.time * share.part
  defenders_arrive = defenders_enter * share.whole + back.time * (share.whole - share.part)
  0 < share.part < share.whole
    and attackers_arrive == defenders_arrive
    and time * share.whole <= attackers_arrive < (time + 1) * share.whole
}

pub spec fn has_met_by(found: [Meeting], deadline: Int) -> Bool {
  any meeting in found { meeting.time <= deadline }
}

// If both teams can get to the room, they've met somewhere by the time that they're both there.
pub spec fn has_met_by_room(race: Race, found: [Meeting], room: RoomId) -> Bool {
  if race.attackers.time_to(room) is some(a) and race.defenders.time_to(room) is some(d) {
    has_met_by(found, max(a, d))
  }
}

// The meeting is at the edge of a team's own ground, and not behind the lines.
pub spec fn is_at_the_front(race: Race, meeting: Meeting) -> Bool {
  match meeting.place {
    :room(room) => meeting.time == 0
      or any step in race.steps { step.to == room and crosses_the_front(race, step) }
    :head_on(step, _) => holds(race, :attackers, step.from) and holds(race, :defenders, step.to)
    :landing(step, team) => holds(race, team, step.from)
      and holds(race, team.other(), step.to)
      and every back in race.steps { not is_reverse(back, step) }
  }
}

// The step leaves a room that one team holds. It goes into a room that the other holds, or brings
// the team into a room just as the other gets there.
pub spec fn crosses_the_front(race: Race, step: Step) -> Bool {
  leaves_own_ground(race, :attackers, step) or leaves_own_ground(race, :defenders, step)
}

pub spec fn leaves_own_ground(race: Race, team: Team, step: Step) -> Bool {
  leaves = race.time_to(team, step.from) else return false
  other_arrives = race.time_to(team.other(), step.to) else return false
  holds(race, team, step.from)
    and (holds(race, team.other(), step.to)
      or (leaves + step.time == other_arrives and not holds(race, team, step.to)))
}

// The meeting is in the step's corridor, or in the room at its end, by the time that it's been
// taken.
pub spec fn marks(race: Race, meeting: Meeting, step: Step) -> Bool {
  is_there = match meeting.place {
    :room(room) => room == step.to
    :head_on(attack, _) => attack == step or is_reverse(attack, step)
    :landing(fall, _) => fall == step
  }

  is_there and race.first_arrival(step.from) is some(left) and meeting.time <= left.time + step.time
}

pub spec fn is_marked(race: Race, found: [Meeting], step: Step) -> Bool {
  if crosses_the_front(race, step) {
    any meeting in found { marks(race, meeting, step) }
  }
}

// Wherever a team leaves its own ground for the other's, or they start together, there's a meeting.
pub spec fn has_them_all(race: Race, found: [Meeting]) -> Bool {
  (every step in race.steps { is_marked(race, found, step) }) and every room: RoomId {
    if is_shared_start(race, room) { found.has(Meeting { time: 0, place: :room(room) }) }
  }
}

// Every meeting, with the earliest first.
pub fn meetings(race: Race) -> List<Meeting> {
  claim every meeting in result { is_real(race, meeting) and is_at_the_front(race, meeting) }
  claim has_them_all(race, result)
  claim result.all_distinct(meeting => meeting)
  claim every at in 1..result.size { result[at - 1].time <= result[at].time }
  claim every room: RoomId { has_met_by_room(race, result, room) }
  claim terminates

  with_repeats = from_both_sides(race)
  found = without_repeats(with_repeats).sorted_by(meeting => meeting.time)

  prove every meeting in with_repeats { found.has(meeting) }

  prove every room: RoomId { has_met_by_room(race, found, room) } by { retrace(race, found, room) }
  found
}

// Most meetings are in this list twice, once for each team's step.
fn from_both_sides(race: Race) -> List<Meeting> {
  claim every meeting in result { is_real(race, meeting) and is_at_the_front(race, meeting) }
  claim has_them_all(race, result)

  var found = List<Meeting>()
  for room, _ in race.attackers.routes {
    invariant every done: RoomId {
      if is_shared_start(race, done) and not _rest.has(done) {
        found.has(Meeting { time: 0, place: :room(done) })
      }
    }

    if is_shared_start(race, room) { found.push(Meeting { time: 0, place: :room(room) }) }
  }

  for step in race.steps {
    invariant every room: RoomId {
      if is_shared_start(race, room) { found.has(Meeting { time: 0, place: :room(room) }) }
    }

    if meeting_along(race, step) is some(meeting) { found.push(meeting) }
  }

  found
}

fn without_repeats(all: [Meeting]) -> List<Meeting> {
  claim every meeting: Meeting { result.has(meeting) == all.has(meeting) }
  claim result.all_distinct(meeting => meeting)

  var kept = List<Meeting>()
  for meeting in all {
    if not kept.has(meeting) { kept.push(meeting) }
  }

  kept
}

pub fn is_shared_start(race: Race, room: RoomId) -> Bool {
  race.attackers.time_to(room) == 0 and race.defenders.time_to(room) == 0
}

pub fn is_reverse(back: Step, step: Step) -> Bool {
  back.corridor == step.corridor and back.from == step.to and back.to == step.from
}

// Where a team meets the other, if it takes this step out of a room that it holds alone. Teams that
// leave a room together have met already, so the rooms beyond that one aren't marked.
fn meeting_along(race: Race, step: Step) -> Meeting? {
  claim if race.steps.has(step) and result is some(meeting) { is_real(race, meeting) }
  claim if race.steps.has(step) and result is some(meeting) { is_at_the_front(race, meeting) }
  claim if race.steps.has(step) and crosses_the_front(race, step) {
    result is some(meeting) and marks(race, meeting, step)
  }

  here = try race.first_arrival(step.from)
  there = try race.first_arrival(step.to)
  team = try here.team
  if there.team == team { return none }

  step_ends = here.time + step.time
  if there.team is none {
    return if step_ends <= there.time {
      Meeting { time: there.time, place: :room(step.to) }
    } else {
      none
    }
  }

  back = race.steps.first_where(other => is_reverse(other, step))
    else return Meeting { time: step_ends, place: :landing(step, team) }

  match team {
    :attackers => head_on(step, here.time, back, there.time)
    :defenders => head_on(back, there.time, step, here.time)
  }
}

fn head_on(
  attack: Step,
  attackers_enter: Hundredths,
  defense: Step,
  defenders_enter: Hundredths,
) -> Meeting {
  share = Fraction {
    part: defenders_enter + defense.time - attackers_enter,
    whole: attack.time + defense.time,
  }

  Meeting {
    time: attackers_enter + attack.time * share.part / share.whole,
    place: :head_on(attack, share),
  }
}

// Follows the later team's route backward from a room, until that crosses the front.
proof fn retrace(race: Race, found: [Meeting], room: RoomId) {
  require has_them_all(race, found)
  claim has_met_by_room(race, found, room)
  decreases max(race.attackers.time_to(room) else 0, race.defenders.time_to(room) else 0)

  if race.attackers.routes.get(room) is some(a) and race.defenders.routes.get(room) is some(d) {
    later = if a.time > d.time { a } else { d }
    if later.steps.last() is some(last) and not crosses_the_front(race, last) {
      retrace(race, found, last.from)
    }
  }
}
