// The saved maps, and switching between them.
import storage
import ../rules/examples
import ../rules/level { Level }
import ../rules/shelf { Shelf }
import ./camera
import ./commands
import ./playback
import ./sketch

// This area, unlike the usual one, keeps the latest edits if the browser crashes.
live slot =
  storage.slot("maps", Shelf(examples.foundry), area: :unsent, on.outside_change: start_afresh())

pub live stored = @slot.value
pub live is_unreadable = @slot.is_unreadable

pub fn save(before: Level, after: Level) { @slot.change(it => it.save(before, after)) }

pub fn open(at: Int) {
  if at != @stored.open_at { switch_maps(it => it.open(at)) }
}

pub fn bring_in(map: Level) { switch_maps(it => it.bring_in(map)) }

pub fn remove(map: Level) { switch_maps(it => it.remove(map)) }

pub fn duplicate() {
  var twin = copy @stored.open_map()
  twin.rename("{twin.title()} copy")
  switch_maps(it => it.add(twin))
}

fn switch_maps(make_change: pure fn(edit Shelf)) {
  @slot.change(make_change)
  start_afresh()
}

// Forgets whatever belonged to the map that was open before.
fn start_afresh() {
  sketch.forget_history()
  commands.run(:cancel)
  playback.finish()
  camera.fit()
  if sketch.map.rooms.is_empty() { commands.run(:pick(:room)) }
}
