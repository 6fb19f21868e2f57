// The strip below the board, which edits the selected room, corridor or sightline.
import icons { Icon }
import widgets/toasts
import ../names
import ../rules/corridors { CorridorId, Kind, RoomId, Seconds, TravelTime }
import ../rules/race { Team }
import ../rules/sightlines { SightlineId }
import ../state/editor
import ../state/sketch
import ../state/tools
import ../wording
import ./toolbar
import ./typed_time

pub view Inspector() {
  live shown = if tools.first_end is none { editor.selection } else { none }

  <section class="inspector" aria-label="Selection" tabindex="-1">
    match @shown {
      some(:room(id)) => <RoomFields key={id} id={id}/>
      some(:corridor(id)) => <CorridorFields key={id} id={id}/>
      some(:sightline(id)) => <SightlineFields key={id} id={id}/>
      none => <Hint/>
    }
    if @shown is not none {
      <button
        class="ghost icon remove"
        aria-label="Delete"
        data-tip="Delete"
        on.click={editor.remove_selection()}
      >
        <Icon name={icons.trash_2}/>
      </button>
    }
  </section>
}

view Hint() {
  <div>
    <p class="hint">
      if tools.first_end is some(room) {
        "From {names.room(sketch.map, room)} to where? Choose a room, or bare ground for a new one."
      } else {
        {toolbar.instructions(tools.tool)}
      }
    </p>
    <p class="note wide-only">
      "Each room shows the seconds that the "<b class="attackers">"attackers"</b>" and the "
      <b class="defenders">"defenders"</b>" need to reach it. They meet at each ◆."
    </p>
  </div>
}

view RoomFields(id: RoomId) {
  room = sketch.map.rooms.get(id) else return

  <label class="field">
    "Room name"
    <input
      id="room-name"
      dir="auto"
      maxlength="40"
      autocomplete="off"
      placeholder="Room {id}"
      value={room.name}
      on.change={sketch.change(it => it.rename_room(id, value))}
      on.keydown={leave_name(event, is_untouched: value == room.name)}
    />
  </label>
  for team in Team.all {
    <button
      class="toggle {team.name}"
      aria-pressed={sketch.map.start(team) == id}
      on.click={sketch.change(it => it.toggle_start(team, id))}
    >
      "{team.label} start here"
    </button>
  }
  <button
    class="toggle site"
    aria-pressed={sketch.map.objectives.has(id)}
    on.click={sketch.change(it => it.toggle_objective(id))}
  >
    "Objective here"
  </button>
}

// A new room's name takes the focus unasked, so it shouldn't keep the shortcuts from working.
fn leave_name(event: KeyEvent, is_untouched: Bool) {
  if event.key == "Enter" { Window.focus("map") }
  if event.key == "z" and (event.ctrl or event.meta) and not event.shift and is_untouched {
    event.prevent_default()
    sketch.step_back()
  }
}

view CorridorFields(id: CorridorId) {
  corridor = sketch.map.corridors.get(id) else return
  (from, to) = (names.room(sketch.map, corridor.from), names.room(sketch.map, corridor.to))

  <div class="field kind">
    <span class="ends">
      match corridor.kind {
        :corridor => "{from} ↔ {to}"
        :drop => "{from} down to {to}"
        :ladder => "{from} up to {to}"
      }
    </span>
    <select
      aria-label="Kind"
      value={corridor.kind}
      on.change={editor.change_corridor(id, it => it.change_kind(value))}
    >
      for kind in Kind.all { <option value={kind.name}>{kind.label}</option> }
    </select>
  </div>
  <TimeField
    label={if corridor.kind == :ladder { "Seconds up" } else { "Seconds" }}
    time={corridor.time}
    on.set={editor.change_corridor(id, it => it.time = value)}
  />
  if corridor.kind == :ladder {
    <TimeField
      label="Seconds down"
      time={corridor.time_down}
      on.set={editor.change_corridor(id, it => it.time_down = value)}
    />
  }
  if corridor.kind != :corridor {
    <button on.click={editor.change_corridor(id, it => it.reverse())}>"Reverse"</button>
  }
  <button
    class="toggle"
    aria-pressed={corridor.is_closed}
    data-tip="See how the map plays without it"
    on.click={editor.change_corridor(id, it => it.is_closed = not it.is_closed)}
  >
    "Close off"
  </button>
}

view SightlineFields(id: SightlineId) {
  line = sketch.map.sightlines.get(id) else return

  <span class="ends sightline-name">{wording.sightline_name(sketch.map, line)}</span>
  <button
    class="toggle"
    aria-pressed={line.is_blocked}
    data-tip="See how the map plays with smoke across it"
    on.click={sketch.change(it => it.toggle_blocked(id))}
  >
    "Block"
  </button>
}

const nudge: Seconds = 0.5

view TimeField(label: Str, time: TravelTime, on.set: TravelTime) {
  live less = TravelTime.of(time - nudge)
  live more = TravelTime.of(time + nudge)

  fn enter(typed: Str) {
    on.set(typed_time.read(typed) catch mistake {
      return toasts.show(mistake.message, kind: :warning)
    })
  }

  <div class="stepper">
    <button
      class="icon"
      aria-label="{label}: fewer"
      disabled={@less is none}
      on.click={on.set(@less else return)}
    >
      <Icon name={icons.minus}/>
    </button>
    <label class="field">
      {label}<input inputmode="decimal" value="{time}" on.change={enter(value)}/>
    </label>
    <button
      class="icon"
      aria-label="{label}: more"
      disabled={@more is none}
      on.click={on.set(@more else return)}
    >
      <Icon name={icons.plus}/>
    </button>
  </div>
}
