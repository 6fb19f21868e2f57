// The race to each objective, the rotations between them, the chokepoints and the round trips.
import icons { Icon }
import ../names
import ../rules/corridors { RoomId }
import ../rules/cover { Cover }
import ../rules/forecast { Objective }
import ../rules/race { Team }
import ../state/sketch
import ../wording
import ./finding { Details, Finding }

// All the bars share one scale, so that objectives can be compared at a glance.
live longest_time = sketch.outlook.objectives
    .flat_map(it => Team.all.filter_map(team => sketch.outlook.race.time_to(team, it.room)))
    .max()
  else 0

pub view Objectives() {
  if sketch.outlook.objectives.is_empty() {
    <p class="note">
      "Make a room an objective to see who gets there first, and by how many ways."
    </p>
  } else {
    for objective in sketch.outlook.objectives { <ObjectiveCard objective={objective}/> }
    <Rotations/>
    <Chokepoints/>
    <RoundTrips/>
    <p class="note">"Click any of these to trace its routes on the map."</p>
  }
}

view ObjectiveCard(objective: Objective) {
  lead = sketch.outlook.race.head_start(objective.room)
  color: Literal = match lead {
    :ahead(team, _) | :only(team) => team.name
    :tied => "both"
    :nobody => "unreached"
  }

  <section class="objective">
    <header>
      <h2><Site room={objective.room}/></h2>
      <span class="head-start {color}">{wording.head_start(lead)}</span>
    </header>
    for team in Team.all { <TeamRow objective={objective} team={team}/> }
  </section>
}

view TeamRow(objective: Objective, team: Team) {
  access = objective.access(team)

  <div class="team-row {team.name}">
    if sketch.outlook.race.time_to(team, objective.room) is some(time) and time > 0 {
      <Finding topic={:fastest(team, objective.room)}>
        <span class="team">{team.label}</span>
        <span class="bar grows">
          <span style.width="{100 * time / @longest_time}%"></span>
        </span>
        <b>{wording.seconds(time)}</b>
      </Finding>
      <Finding class="approaches" topic={:approaches(team, objective.room)}>
        {access.approaches.routes.size.with_noun("approach", "approaches")}
      </Finding>
    } else {
      <div class="finding">
        <span class="team">{team.label}</span>
        <span class="note">
          match sketch.map.start(team) {
            none => "have no starting room"
            some(start) if start == objective.room => "start here"
            some(_) => "can’t get here"
          }
        </span>
      </div>
    }
  </div>
  <Details topic={:fastest(team, objective.room)}/>
  <Details topic={:approaches(team, objective.room)}/>
  if access.cover is some(cover) {
    <CoverRow team={team} objective={objective.room} cover={cover}/>
  }
}

view CoverRow(team: Team, objective: RoomId, cover: Cover) {
  is_exposed = cover is not :covered(_)

  <Finding class="cover {team.name}" class.exposed={is_exposed} topic={:cover(team, objective)}>
    <Icon name={if is_exposed { icons.eye } else { icons.eye_closed }}/>
    <span class="grows">{wording.cover_line(sketch.map, cover)}</span>
  </Finding>
  <Details topic={:cover(team, objective)}/>
}

view Rotations() {
  if sketch.outlook.rotations.is_empty() { return }
  <section>
    <h2 class="caption">"Defenders’ time between objectives"</h2>
    <ul class="rows rotations">
      for rotation in sketch.outlook.rotations key (rotation.from, rotation.to) {
        <li>
          <Finding topic={:rotation(rotation.from, rotation.to)}>
            <span class="grows sites">
              <Site room={rotation.from}/>" → "<Site room={rotation.to}/>
            </span>
            <b>
              if rotation.route is some(route) { {wording.seconds(route.time)} } else { "no route" }
            </b>
          </Finding>
          <Details topic={:rotation(rotation.from, rotation.to)}/>
        </li>
      }
    </ul>
  </section>
}

view Chokepoints() {
  <section>
    <h2 class="caption">"Chokepoints"</h2>
    if sketch.chokepoints.is_empty() {
      <p class="note">"None. No one room cuts a team off from an objective."</p>
    }
    <ul class="rows chokepoints">
      for room, cuts in sketch.chokepoints key room {
        <li>
          <Finding topic={:chokepoint(room)}>
            <b class="chokepoint-name">{names.room(sketch.map, room)}</b>
            <span class="grows note">{wording.cut_off(sketch.map, cuts)}</span>
          </Finding>
          <Details topic={:chokepoint(room)}/>
        </li>
      }
    </ul>
  </section>
}

view RoundTrips() {
  if sketch.trips.is_empty() { return }
  <section>
    <h2 class="caption">"Round trips"</h2>
    <ul class="rows round-trips">
      for trip in sketch.trips key (trip.objective, trip.team) {
        <li>
          <Finding topic={:round_trip(trip.team, trip.objective)}>
            <span class="grows">
              <span class="trip-name">
                <Site room={trip.objective}/>", "
                <span class="trip-team {trip.team.name}">{trip.team.name}</span>
              </span>
              <span class="legs note">{wording.legs(trip)}</span>
            </span>
            <b>
              if trip.time() is some(time) { {wording.seconds(time)} } else { "no way home" }
            </b>
          </Finding>
          <Details topic={:round_trip(trip.team, trip.objective)}/>
        </li>
      }
    </ul>
  </section>
}

view Site(room: RoomId) {
  <span class="letter">{sketch.map.objective_letter(room) else ""}</span>
  " {names.room(sketch.map, room)}"
}
