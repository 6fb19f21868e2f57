// The side panel, which puts the forecast into words and figures.
import widgets/tabs
import ../rules/race { Team }
import ../state/sketch
import ../state/spotlight
import ../wording
import ./arrivals { Arrivals }
import ./finding { Details, Finding }
import ./objectives { Objectives }
import ./warning_list { WarningList }

table Section | label: Str {
  objectives  | "Objectives"
  front_line  | "Front line"
  rooms       | "Rooms"
  warnings    | "Warnings"
}

pub view Report() {
  var section = Section.objectives

  fn show(chosen: Section) {
    @section = chosen
    spotlight.clear()
  }

  <aside class="report" aria-label="Forecast">
    <FirstContact/>
    <tabs.Tabs
      id="report"
      aria-label="Forecast"
      items={Section.all}
      selected={@section}
      on.select={show(value)}
    >
      view label(item) {
        {item.label}
        if item == :warnings and warning_list.found.size > 0 { " ({warning_list.found.size})" }
      }
    </tabs.Tabs>
    <tabs.Panel id="report" class="sections">
      match @section {
        :objectives => <Objectives/>
        :front_line => <FrontLine/>
        :rooms => <Arrivals/>
        :warnings => <WarningList/>
      }
    </tabs.Panel>
  </aside>
}

view FirstContact() {
  meetings = sketch.outlook.meetings

  <section class="first-contact" role="status">
    <h2 class="caption">"First contact"</h2>
    if meetings.first() is some(first) {
      others = meetings.count(it => it.time == first.time) - 1
      <strong>{wording.seconds(first.time)}</strong>
      <p>
        {wording.place(sketch.map, first.place)}
        if others > 0 {
          ", tied with {others.with_noun("other place", "other places")}"
        }
      </p>
    } else if Team.all.first_where(team => sketch.map.start(team) is none) is some(team) {
      <strong class="pending">"Not yet"</strong>
      <p>"Give the {team.name} a starting room."</p>
    } else {
      <strong class="pending">"Never"</strong>
      <p>"There’s no room that both teams can reach."</p>
    }
  </section>
}

view FrontLine() {
  <section>
    <p class="note">
      if sketch.outlook.meetings.is_empty() {
        "The teams don’t meet anywhere yet."
      } else {
        "Where the teams run into each other, if both set out at once and go every way."
      }
    </p>
    <ol class="rows front-line">
      for index, meeting in sketch.outlook.meetings key index {
        <li>
          <Finding topic={:meeting(index)}>
            <span class="diamond" class.first={meeting.time == sketch.outlook.first_contact()}>
              "{index + 1}"
            </span>
            <span class="grows">{wording.place(sketch.map, meeting.place)}</span>
            <b>{wording.seconds(meeting.time)}</b>
          </Finding>
          <Details topic={:meeting(index)}/>
        </li>
      }
    </ol>
  </section>
}
