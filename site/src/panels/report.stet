// The side panel, which puts the forecast into words and figures.
import widgets/tabs
import ../rules/race { Team }
import ../state/sketch
import ../state/spotlight
import ../wording
import ./arrivals { Arrivals }
import ./finding { Details, Finding }
import ./objectives { Objectives }
import ./sightline_list { SightlineList }
import ./warning_list { WarningList }

table Section | label: Str {
  objectives  | "Objectives"
  front_line  | "Front line"
  sightlines  | "Sightlines"
  rooms       | "Rooms"
  warnings    | "Warnings"
}

pub view Report() {
  var section = Section.objectives

  fn show(chosen: Section) {
    @section = chosen
    spotlight.clear()
  }

  <aside class="report" aria-label="Forecast">
    <div class="firsts">
      <FirstContact/>
      if not sketch.map.sightlines.is_empty() { <FirstSight/> }
    </div>
    <tabs.Tabs
      id="report"
      aria-label="Forecast"
      items={Section.all}
      selected={@section}
      on.select={show(value)}
    >
      view label(item) {
        {item.label}
        if item == :warnings and warning_list.found.size > 0 { " ({warning_list.found.size})" }
      }
    </tabs.Tabs>
    <tabs.Panel id="report" class="sections">
      match @section {
        :objectives => <Objectives/>
        :front_line => <FrontLine/>
        :sightlines => <SightlineList/>
        :rooms => <Arrivals/>
        :warnings => <WarningList/>
      }
    </tabs.Panel>
  </aside>
}

view FirstContact() {
  meetings = sketch.outlook.meetings

  <section class="first-contact" role="status">
    <h2 class="caption">"First contact"</h2>
    if meetings.first() is some(first) {
      others = meetings.count(it => it.time == first.time) - 1
      <strong>{wording.seconds(first.time)}</strong>
      <p>
        {wording.place(sketch.map, first.place)}
        if others > 0 {
          ", tied with {others.with_noun("other place", "other places")}"
        }
      </p>
    } else {
      <NoTime why_never="There’s no room that both teams can reach."/>
    }
  </section>
}

view FirstSight() {
  <section class="first-sight" role="status">
    <h2 class="caption">"First sight"</h2>
    if sketch.first_sight is some(first) {
      <strong>{wording.seconds(first.time())}</strong>
      <p>
        match first {
          :along(sighting) => "{wording.posts(sketch.map, sighting)}"
          :at_contact(_) => "At first contact. No sightline is sooner."
        }
      </p>
    } else {
      <NoTime why_never="The teams can’t meet, or see each other."/>
    }
  </section>
}

view NoTime(why_never: Str) {
  if Team.all.first_where(team => sketch.map.start(team) is none) is some(team) {
    <strong class="pending">"Not yet"</strong>
    <p>"Give the {team.name} a starting room."</p>
  } else {
    <strong class="pending">"Never"</strong>
    <p>{why_never}</p>
  }
}

view FrontLine() {
  <section>
    <p class="note">
      if sketch.outlook.meetings.is_empty() {
        "The teams don’t meet anywhere yet."
      } else {
        "Where the teams run into each other, if both set out at once and go every way."
      }
    </p>
    <ol class="rows front-line">
      for index, meeting in sketch.outlook.meetings key index {
        <li>
          <Finding topic={:meeting(index)}>
            <span class="diamond" class.first={meeting.time == sketch.outlook.first_contact()}>
              "{index + 1}"
            </span>
            <span class="grows">{wording.place(sketch.map, meeting.place)}</span>
            <b>{wording.seconds(meeting.time)}</b>
          </Finding>
          <Details topic={:meeting(index)}/>
        </li>
      }
    </ol>
  </section>
}
