// The board on which the map is drawn.
import extra/zoomable/buttons
import ../state/camera
import ../state/pointer
import ../state/sketch
import ../state/spotlight
import ../state/tools
import ./framing { frame_height, frame_width }
import ./front { MeetingMarks, Runners }
import ./pieces { CorridorPiece, RoomPiece, SightlinePiece }
import ./tracing { ExposureMark, Trails }

pub view Board() {
  <div
    class="board"
    class.drawing={tools.tool != :select}
    class.tracing={not spotlight.traced.is_empty()}
  >
    <svg
      id="map"
      viewBox="0 0 {frame_width} {frame_height}"
      role="group"
      tabindex="0"
      aria-label="The map"
      on.keydown={camera.follow_key(event)}
      on.pointerdown={pointer.press(event)}
      on.pointermove={pointer.move(event)}
      on.pointerup={pointer.lift(event)}
      on.pointercancel={pointer.cancel(event)}
      on.wheel.prevent={pointer.turn_wheel(event)}
    >
      <g transform="translate({camera.place.x} {camera.place.y}) scale({camera.place.scale})">
        <Grid/>
        for shape in sketch.shapes.sightlines { <SightlinePiece shape={shape}/> }
        for id, shape in sketch.shapes.corridors key id { <CorridorPiece shape={shape}/> }
        <Trails/>
        <NewLink/>
        for id, shape in sketch.shapes.rooms key id { <RoomPiece shape={shape}/> }
        <ExposureMark/>
        <MeetingMarks/>
        <Runners/>
      </g>
    </svg>
    if sketch.map.rooms.is_empty() {
      <div class="blank">
        <h2>"An empty map"</h2>
        <p>
          "Add a few rooms with the Room tool, and join them with corridors. Then place both teams and an objective."
        </p>
      </div>
    }
    // Zooming out is always on, since the button that finds the map again depends on it.
    <buttons.Buttons
      can_zoom_in={camera.place.scale < framing.most_scale}
      can_zoom_out={true}
      on.zoom={if value == 0.0 { camera.fit() } else { camera.zoom(value.sqrt()) }}
    />
  </div>
}

view NewLink() {
  from = sketch.shapes.rooms.get(tools.first_end else return) else return
  to = pointer.position else return

  <path class="new-link" d="M {from.center.svg()} L {to.svg()}"/>
}

view Grid() {
  <pattern id="grid" width="40" height="40" patternUnits="userSpaceOnUse">
    <path class="grid-lines" d="M 40 0 H 0 V 40"/>
  </pattern>
  <rect x="-10200" y="-10200" width="20400" height="20400" fill="url(#grid)"/>
}
