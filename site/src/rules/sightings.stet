// When the teams can first see each other along each sightline.
import ./corridors { Hundredths, RoomId }
import ./race { Race, Team }
import ./routes { arrives_by }
import ./sightlines { Sightline, SightlineId }

// A room, and the moment when a team gets there.
pub data Post { room: RoomId, time: Hundredths }

pub data Sighting { key sightline: SightlineId, attackers: Post, defenders: Post }

// Whoever is there first waits for the other.
pub fn Sighting.time(self) -> Hundredths { max(@attackers.time, @defenders.time) }

pub fn Sighting.post(self, team: Team) -> Post {
  claim result == if team == :attackers { @attackers } else { @defenders }

  match team {
    :attackers => @attackers
    :defenders => @defenders
  }
}

// Who's there first, and by how much. It's none if they get there together.
pub fn Sighting.lead(self) -> (Team, Hundredths)? {
  claim if result is some((team, margin)) {
    margin > 0 and @post(team).time + margin == @post(team.other()).time
  } else {
    @attackers.time == @defenders.time
  }

  gap = @defenders.time - @attackers.time
  if gap == 0 { return none }
  (if gap > 0 { Team.attackers } else { Team.defenders }, gap.abs())
}

pub spec fn are_in_place(race: Race, attackers: RoomId, defenders: RoomId, moment: Int) -> Bool {
  arrives_by(race.attackers, attackers, moment) and arrives_by(race.defenders, defenders, moment)
}

// The teams can see each other along the sightline at that moment.
pub spec fn shows_at(race: Race, line: Sightline, moment: Int) -> Bool {
  not line.is_blocked
    and (are_in_place(race, line.from, line.to, moment)
      or are_in_place(race, line.to, line.from, moment))
}

// The teams get to its two ends at just those times, and can't see each other along it any sooner.
// If the other way round is as soon, the attackers are at the end that they reach first.
pub spec fn is_first_along(race: Race, line: Sightline, it: Sighting) -> Bool {
  (attack, defense) = (it.attackers, it.defenders)
  line.joins(attack.room, defense.room)
    and race.attackers.time_to(attack.room) == attack.time
    and race.defenders.time_to(defense.room) == defense.time
    and shows_at(race, line, it.time())
    and not shows_at(race, line, it.time() - 1)
    and if are_in_place(race, defense.room, attack.room, it.time()) {
      not arrives_by(race.attackers, defense.room, attack.time - 1)
    }
}

pub spec fn is_listed(found: [Sighting], id: SightlineId) -> Bool {
  any it in found { it.sightline == id }
}

// A sightline is left out only if the teams never see each other along it.
pub spec fn are_all_sightings(
  race: Race,
  lines: Map<SightlineId, Sightline>,
  found: [Sighting],
) -> Bool {
  (every it in found {
    lines.get(it.sightline) is some(line) and is_first_along(race, line, it)
  })
    and (every id, line in lines {
      is_listed(found, id) or every moment: Int { not shows_at(race, line, moment) }
    })
    and every at in 1..found.size { found[at - 1].time() <= found[at].time() }
}

pub fn sightings(race: Race, lines: Map<SightlineId, Sightline>) -> List<Sighting> {
  claim are_all_sightings(race, lines, result)

  var found = List<Sighting>()
  for id, line in lines {
    if first_along(race, id, line) is some(sighting) { found.push(sighting) }
  }

  found.sorted_by(it => it.time())
}

fn first_along(race: Race, id: SightlineId, line: Sightline) -> Sighting? {
  claim if result is some(it) {
    it.sightline == id and is_first_along(race, line, it)
  } else {
    every moment: Int { not shows_at(race, line, moment) }
  }

  if line.is_blocked { return none }
  (one, other) = (placed(race, id, line.from, line.to), placed(race, id, line.to, line.from))
  (some(a), some(b)) = (one, other) else return if one is none { other } else { one }
  if (a.time(), a.attackers.time) <= (b.time(), b.attackers.time) { a } else { b }
}

fn placed(race: Race, sightline: SightlineId, attackers: RoomId, defenders: RoomId) -> Sighting? {
  Sighting {
    sightline,
    attackers: Post { room: attackers, time: try race.attackers.time_to(attackers) },
    defenders: Post { room: defenders, time: try race.defenders.time_to(defenders) },
  }
}
