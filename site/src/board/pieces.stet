// The rooms, corridors and sightlines on the board.
import ../names
import ../rules/corridors { RoomId }
import ../rules/race { Team }
import ../state/editor { Piece }
import ../state/playback
import ../state/pointer
import ../state/sketch
import ../state/spotlight
import ../state/tools
import ../wording
import ./badges { chokepoint_tag_offset, tag_height, tag_width }
import ./drawing { CorridorShape, RoomShape, SightlineShape, room_height }
import ./front { Paint, color_class }
import ./times

view Selectable(piece: Piece, children: view(), ...g) {
  <g
    ...
    class.selected={editor.selection == piece}
    role="button"
    tabindex="0"
    on.pointerdown={pointer.offer(piece)}
    on.keydown.enter={tools.use_on(piece)}
    on.keydown.space.prevent={tools.use_on(piece)}
  >
    children()
  </g>
}

pub view CorridorPiece(shape: CorridorShape) {
  label = times.center(shape)

  <Selectable
    piece={:corridor(shape.id)}
    class="way way-{shape.corridor.kind.name}"
    class.closed={shape.corridor.is_closed}
    aria-label={wording.corridor_name(sketch.map, shape.corridor)}
  >
    <path class="halo" d={shape.curve.svg()}/>
    <path class="floor" d={shape.curve.svg()}/>
    <Paint shape={shape}/>
    <path class="markings" d={shape.markings()}/>
    <text x={label.x} y={label.y}>{wording.corridor_label(shape.corridor)}</text>
  </Selectable>
}

// The eye is struck out while the sightline is blocked.
pub view SightlinePiece(shape: SightlineShape) {
  live is_lit = sketch.sight_times.get(shape.id) is some(time) and time <= playback.now
  live is_traced = (spotlight.topic == :sighting(shape.id) and sketch.sight_times.has(shape.id))
    or (spotlight.exposure is some(it) and shape.line.joins(it.room, it.watcher))

  <Selectable
    piece={:sightline(shape.id)}
    class="sightline"
    class.lit={@is_lit}
    class.traced={@is_traced}
    class.blocked={shape.line.is_blocked}
    aria-label={wording.sightline_name(sketch.map, shape.line)}
  >
    <path class="halo" d={shape.curve.svg()}/>
    <path class="ray" d={shape.curve.svg()}/>
    <g class="eye" transform="translate({shape.curve.at(0.5).svg()})">
      <path d="M -14 0 Q 0 -16 14 0 Q 0 16 -14 0 Z"/>
      if shape.line.is_blocked { <path d="M -10 10 L 10 -10"/> } else { <circle r="4"/> }
    </g>
  </Selectable>
}

// times.stet keeps the corridors' times clear of all that this draws.
pub view RoomPiece(shape: RoomShape) {
  live color: Literal = match sketch.outlook.race.first_arrival(shape.id) {
    some(arrival) if arrival.time <= playback.now => color_class(arrival.team)
    else => "unreached"
  }

  <Selectable
    piece={:room(shape.id)}
    class="room {@color}"
    transform="translate({shape.center.svg()})"
    aria-label={sketch.map.room_name(shape.id)}
    on.keydown.left.prevent={editor.nudge_room(shape.id, -1.0, 0.0)}
    on.keydown.right.prevent={editor.nudge_room(shape.id, 1.0, 0.0)}
    on.keydown.up.prevent={editor.nudge_room(shape.id, 0.0, -1.0)}
    on.keydown.down.prevent={editor.nudge_room(shape.id, 0.0, 1.0)}
  >
    <Outline class="halo" shape={shape} padding={6.0}/>
    if sketch.chokepoints.has(shape.id) {
      <Outline class="cordon" shape={shape} padding={badges.cordon_padding}/>
      // A tied room may have a meeting's mark below it.
      <Tag
        color="chokepoint"
        label="Chokepoint"
        y={if @color == "both" { -chokepoint_tag_offset } else { chokepoint_tag_offset }}
      />
    }
    <Outline class="walls" shape={shape} padding={0.0}/>
    <text class="name" y="-9">{names.isolated(shape.label)}</text>
    for team in Team.all {
      <ArrivalTime team={team} room={shape.id}/>
      if sketch.map.start(team) == shape.id {
        <Tag color={team.name} label={team.label} y={badges.start_tag_y(sketch.map, team)}/>
      }
    }
    if sketch.map.objective_letter(shape.id) is some(letter) {
      pin = badges.pin_center(shape)
      <g class="objective-pin" transform="translate({pin.x} {pin.y})">
        <circle r={badges.pin_radius}/>
        <text>{letter}</text>
      </g>
    }
  </Selectable>
}

view ArrivalTime(team: Team, room: RoomId) {
  figure = sketch.outlook.race.time_to(team, room).map(time => wording.figure(time)) else "–"
  x = if team == :attackers { -25.0 } else { 25.0 }

  <text class="arrival {team.name}" class.long={figure.size > 5} x={x} y="12">{figure}</text>
}

pub view Outline(shape: RoomShape, padding: F64, ...rect) {
  (width, height) = (shape.width + 2.0 * padding, room_height + 2.0 * padding)
  <rect ... x={-width / 2.0} y={-height / 2.0} width={width} height={height} rx={8.0 + padding}/>
}

view Tag(color: Literal, label: Str, y: Int) {
  <g class="tag {color}" transform="translate(0 {y})">
    <rect x={-tag_width / 2} y={-tag_height / 2} width={tag_width} height={tag_height} rx="4"/>
    <text>{label}</text>
  </g>
}
