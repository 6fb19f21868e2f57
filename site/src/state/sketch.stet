// The map that's open, its history, and all that follows from it.
import extra/undo { History }
import widgets/toasts
import ../board/times
import ../rules/forecast { Forecast }
import ../rules/level { Level, Refusal }
import ../rules/round_trips
import ../rules/shelf { MapId }
import ../rules/territory
import ./library

const undo_steps = 200

// The open map as of its last edit, whether or not that could be saved.
live held: Level = library.held.open_map()

// Each map that this tab has edited has a history of its own.
var histories = Map<MapId, History<Level>>()

// How the map would look if the drag that's under way ended now.
var draft: Level? = none

pub live map = @draft else @held
pub live shapes = times.uncovered(@map, @chokepoints.keys())

// Moving or renaming a room leaves the layout as it was, so the forecast isn't worked out again.
live layout = @map.layout()
pub live outlook = Forecast(@layout)
pub live chokepoints = @outlook.chokepoints()
pub live trips = round_trips.all(@outlook)
pub live advances = territory.advances(@outlook.race)
pub live sight_times = Map.of(@outlook.sightings, it => (it.sightline, it.time()))

// A map with no sightlines says nothing of first sight.
pub live first_sight = if @layout.sightlines.is_empty() { none } else { @outlook.first_sight() }

pub live can_undo = @histories.get(library.open_id)?.can_undo() else false
pub live can_redo = @histories.get(library.open_id)?.can_redo() else false

// Makes an edit as one step of the history. If any of it is refused, it changes nothing, says why,
// and returns false.
pub fn change(make_change: fn(edit Level) fails Refusal) -> ignorable Bool {
  var changed = copy @held
  edit history = @histories.get_or_insert(library.open_id, History<Level>.new(undo_steps))
  history.change(edit changed, make_change) catch refusal {
    toasts.show(refusal.message, kind: :warning)
    return false
  }

  save(changed)
  true
}

// Shows an edit without making it.
pub fn preview(make_change: fn(edit Level) fails Refusal) {
  var changed = copy @held
  make_change(edit changed) catch _ { return drop_preview() }
  @draft = changed
}

pub fn drop_preview() { @draft = none }

pub fn step_back() {
  var changed = copy @held
  if edit @histories.get(library.open_id) is some(history) and history.undo(edit changed) {
    save(changed)
  }
}

pub fn step_forward() {
  var changed = copy @held
  if edit @histories.get(library.open_id) is some(history) and history.redo(edit changed) {
    save(changed)
  }
}

pub fn forget_history(id: MapId) { _ = @histories.swap_remove(id) }

fn save(changed: Level) {
  drop_preview()
  library.save(@held, changed)
}
