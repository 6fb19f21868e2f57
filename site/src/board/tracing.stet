// The routes that the spotlight traces over the map.
import ../rules/corridors { Step }
import ../rules/trails { Topic, Trail }
import ../state/sketch
import ../state/spotlight
import ../wording
import ./drawing { room_height }
import ./pieces { Outline }

const lane_colors: List<Literal> = ["lane-1", "lane-2", "lane-3", "lane-4", "lane-5"]

// Each leg of a round trip keeps this far to its own left, or the way home would hide the way out.
const leg_offset = 5.0

// Approaches all belong to one team, so they need colors of their own to be told apart.
pub fn trail_color(topic: Topic?, trail: Trail, index: Int) -> Literal {
  if topic is some(:approaches(_, _)) {
    lane_colors[index % lane_colors.size]
  } else {
    trail.team.name
  }
}

pub view Trails() {
  is_leg = spotlight.topic is some(:round_trip(_, _))

  for index, trail in spotlight.traced key index {
    path = trail_path(trail, is_leg)
    <g class="trail {trail_color(spotlight.topic, trail, index)}" class.leg={is_leg}>
      <path class="band" d={path}/>
      <path class="footsteps" d={path}/>
    </g>
  }
  for gate in spotlight.gates key gate.corridor { <Gate step={gate}/> }
}

fn trail_path(trail: Trail, is_leg: Bool) -> Text {
  var parts = List<Text>()
  for at, step in trail.steps {
    share = if at == trail.steps.size - 1 { trail.last_share } else { 1.0 }
    shape = sketch.shapes.corridors.get(step.corridor) else continue
    var curve = shape.along(step).between(0.0, share)
    if is_leg {
      curve = curve.moved(curve.direction_at(0.5).turned_left(), leg_offset)
    }

    parts.push(curve.svg())
  }

  parts.join(" ")
}

view Gate(step: Step) {
  shape = sketch.shapes.corridors.get(step.corridor) else return
  curve = shape.along(step)
  (middle, across) = (curve.at(0.8), curve.direction_at(0.8).turned_left())

  <path
    class="gate"
    d="M {middle.moved(across, 15.0).svg()} L {middle.moved(across, -15.0).svg()}"
  />
}

// Rings the room where the fastest route is first seen. Its words clear that room's tags.
pub view ExposureMark() {
  exposure = spotlight.exposure else return
  room = sketch.shapes.rooms.get(exposure.room) else return

  <g class="exposure" transform="translate({room.center.svg()})">
    <Outline class="ring" shape={room} padding={11.0}/>
    <text y={-room_height / 2.0 - 32.0}>"Exposed at {wording.seconds(exposure.time)}"</text>
  </g>
}
