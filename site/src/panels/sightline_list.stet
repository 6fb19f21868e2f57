// The report's list of sightlines, in the order that the teams see each other along them.
import ../state/sketch
import ../wording
import ./finding { Details, Finding }

pub view SightlineList() {
  <section>
    <p class="note">
      if sketch.map.sightlines.is_empty() {
        "Join two rooms with the Sightline tool, to find when the teams see each other."
      } else {
        "When the teams can first see each other along each sightline, and who’s there first."
      }
    </p>
    <ol class="rows sightlines">
      for sighting in sketch.outlook.sightings {
        lead = sighting.lead()
        color: Literal = if lead is some((team, _)) { team.name } else { "both" }
        <li>
          <Finding topic={:sighting(sighting.sightline)}>
            <span class="grows">
              <span class="posts">{wording.posts(sketch.map, sighting)}</span>
              <span class="lead {color}">{wording.lead(lead)}</span>
            </span>
            <b>{wording.seconds(sighting.time())}</b>
          </Finding>
          <Details topic={:sighting(sighting.sightline)}/>
        </li>
      }
      for id, line in sketch.map.sightlines key id {
        if sketch.sight_times.has(id) { continue }
        <li class="finding note">
          <span class="grows posts">{wording.sightline_name(sketch.map, line)}</span>
          <b>
            if line.is_blocked { "blocked" } else { "never" }
          </b>
        </li>
      }
    </ol>
  </section>
}
