// The teams' colors spreading through the corridors, and the marks where they meet.
import ../rules/meetings { Meeting, Place }
import ../rules/race { Team }
import ../rules/territory
import ../state/playback
import ../state/sketch
import ../wording
import ./curves { Point }
import ./drawing { CorridorShape, room_height }

// Ground that the teams reach together has a color of its own.
pub table color_class(team: Team?) -> Literal {
  some(:attackers) => "attackers"
  some(:defenders) => "defenders"
  none             => "both"
}

pub view Paint(shape: CorridorShape) {
  list = sketch.advances.get(shape.id) else return

  for advance in list key advance.step.from {
    share = advance.share_at(playback.now)
    if share == 0.0 { continue }
    <path
      class="paint {color_class(advance.arrival.team)}"
      d={shape.along(advance.step).between(0.0, share).svg()}
    />
  }
}

// Each team has a runner on its fastest route to each objective.
pub view Runners() {
  for objective in sketch.outlook.objectives {
    for team in Team.all {
      route = sketch.outlook.race.route_to(team, objective.room) else continue
      (step, share) = territory.progress_along(route, playback.now) else continue
      shape = sketch.shapes.corridors.get(step.corridor) else continue
      point = shape.along(step).at(share)
      <circle class="runner {team.name}" cx={point.x.to_fixed(1)} cy={point.y.to_fixed(1)} r="9"/>
    }
  }
}

pub view MeetingMarks() {
  for index, meeting in sketch.outlook.meetings key index {
    if meeting.time <= playback.now { <MeetingMark meeting={meeting} number={index + 1}/> }
  }
}

view MeetingMark(meeting: Meeting, number: Int) {
  time = wording.seconds(meeting.time)
  (point, label) = mark_and_label(meeting.place, time) else return
  is_first = meeting.time == sketch.outlook.first_contact()

  <g class="meeting" class.first={is_first}>
    <g class="mark" transform="translate({point.svg()})">
      if is_first { <circle class="ripple" r="22"/> }
      <path d="M 0 -15 L 15 0 L 0 15 L -15 0 Z"/>
      <text>"{number}"</text>
    </g>
    <text class="when" x={label.x} y={label.y}>{time}</text>
  </g>
}

// The label goes across the corridor from that corridor's own time.
fn mark_and_label(place: Place, label: Str) -> (Point, Point)? {
  match place {
    :room(id) => {
      center = (try sketch.shapes.rooms.get(id)).center
      floor = center.y + room_height / 2.0
      (Point { x: center.x, y: floor + 9.0 }, Point { x: center.x + 46.0, y: floor + 20.0 })
    }
    :head_on(step, share) => {
      shape = try sketch.shapes.corridors.get(step.corridor)
      point = shape.along(step).at(F64(share.part) / F64(share.whole))
      (point, shape.beside(point, label, -22.0))
    }
    :landing(step, _) => {
      shape = try sketch.shapes.corridors.get(step.corridor)
      (wall, ahead) = (shape.curve.end, shape.curve.direction_at(1.0))
      (wall.moved(ahead, -8.0), shape.beside(wall.moved(ahead, -36.0), label, -16.0))
    }
  }
}
