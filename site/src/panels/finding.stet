// A figure in the report that can be traced on the board.
import ../board/tracing { trail_color }
import ../rules/trails { Topic }
import ../state/sketch
import ../state/spotlight
import ../wording

// Pointing at it traces its routes, and clicking it keeps them there.
pub view Finding(topic: Topic, children: view(), ...button) {
  <button
    ...
    class="plain finding"
    aria-pressed={spotlight.pinned == topic}
    on.click={spotlight.toggle(topic)}
    on.pointerenter={spotlight.hover(topic)}
    on.pointerleave={spotlight.hover(none)}
  >
    children()
  </button>
}

// Spells out a finding's routes for as long as it's pinned.
pub view Details(topic: Topic) {
  if spotlight.pinned != topic { return }

  gates = trails.gates(sketch.outlook, topic).size

  <ul class="details">
    for index, trail in trails.behind(sketch.outlook, topic) key index {
      <li class="route {trail_color(topic, trail, index)}">
        <span class="grows">{wording.rooms_along(sketch.map, trail.steps)}</span>
        <b>{wording.seconds(trail.time)}</b>
      </li>
    }
    if gates > 0 {
      <li class="note">
        "Blocking the {gates.with_noun("corridor", "corridors")} barred in white would shut them out."
      </li>
    }
  </ul>
}
