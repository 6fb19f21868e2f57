// The routes that the spotlight traces over the map.
import ../rules/corridors { Step }
import ../rules/trails { Topic, Trail }
import ../state/sketch
import ../state/spotlight
import ../wording
import ./drawing { room_height }
import ./pieces { Outline }

const lane_colors: List<Literal> = ["lane-1", "lane-2", "lane-3", "lane-4", "lane-5"]

// Approaches all belong to one team, so they need colors of their own to be told apart.
pub fn trail_color(topic: Topic?, trail: Trail, index: Int) -> Literal {
  if topic is some(:approaches(_, _)) {
    lane_colors[index % lane_colors.size]
  } else {
    trail.team.name
  }
}

pub view Trails() {
  for index, trail in spotlight.traced key index {
    path = trail_path(trail)
    <g class="trail {trail_color(spotlight.topic, trail, index)}">
      <path class="band" d={path}/>
      <path class="footsteps" d={path}/>
    </g>
  }
  for gate in spotlight.gates key gate.corridor { <Gate step={gate}/> }
}

fn trail_path(trail: Trail) -> Text {
  var parts = List<Text>()
  for at, step in trail.steps {
    share = if at == trail.steps.size - 1 { trail.last_share } else { 1.0 }
    shape = sketch.shapes.corridors.get(step.corridor) else continue
    parts.push(shape.along(step).between(0.0, share).svg())
  }

  parts.join(" ")
}

view Gate(step: Step) {
  shape = sketch.shapes.corridors.get(step.corridor) else return
  curve = shape.along(step)
  (middle, across) = (curve.at(0.8), curve.direction_at(0.8).turned_left())

  <path
    class="gate"
    d="M {middle.moved(across, 15.0).svg()} L {middle.moved(across, -15.0).svg()}"
  />
}

// Rings the room where the fastest route is first seen. Its words clear that room's tags.
pub view ExposureMark() {
  exposure = spotlight.exposure else return
  room = sketch.shapes.rooms.get(exposure.room) else return

  <g class="exposure" transform="translate({room.center.svg()})">
    <Outline class="ring" shape={room} padding={11.0}/>
    <text y={-room_height / 2.0 - 32.0}>"Exposed at {wording.seconds(exposure.time)}"</text>
  </g>
}
