// The maps that this tab holds, and which of them it has open. Each change is made to `held`, and
// then written to the storage, which may refuse it. Only `disk.saved` is what's really saved.
import storage
import widgets/toasts
import ../names
import ../rules/level { Level }
import ../rules/merging
import ../rules/shelf { MapId, Shelf }
import ./camera
import ./commands
import ./disk
import ./playback
import ./set_aside
import ./sketch

live other_tabs = storage.watch(disk.prefix, on.outside_change: catch_up())

const tab_key = "open-map"

// The saved maps, with any work that this tab couldn't save.
pub var held = as_first_shown()
pub live open_id = @held.open_id()

// This compares the tab with the storage, so no failed save can go unmarked.
pub live unsaved = merging.unsaved(disk.saved, @held)

// All the saved work that couldn't be read, whether or not it has been set aside yet.
pub live damaged = set_aside.texts + @held.damaged.filter(text => not set_aside.texts.has(text))

// Until this is true the storage may be behind, so nothing is shown or brought in.
pub var is_ready = false

task get_ready {
  await disk.wait_for_recovery()
  _ = disk.read_again()
  @held = as_first_shown()
  set_aside.add(@held.damaged)
  camera.fit()
  @is_ready = true
}

task remember_for_reload {
  run while @is_ready
  restart on @open_id

  // If this is refused, a reload shows the map that was last opened.
  _ = Storage.set(:session, tab_key, "{@open_id}")
}

fn as_first_shown() -> Shelf {
  var maps = copy disk.saved
  maps.open(Storage.get(:session, tab_key)?.to_int() else disk.last_opened())
  maps
}

pub fn save(before: Level, after: Level) {
  _ = @held.keep_edit(@open_id, before, after)
  catch_up()
  write()
}

pub fn open(id: MapId) {
  if id == @open_id { change(it => it.open(id)) } else { switch_maps(it => it.open(id)) }
}

pub fn bring_in(map: Level) { switch_maps(it => it.bring_in(map)) }

pub fn remove(id: MapId, seen: Level) {
  shown = @open_id
  switch_maps(it => {
    it.remove(id, seen)
    it.open(shown)
  })

  if @held.ids.has(id) {
    toasts.show(
      "“{names.title(seen)}” has just been changed, so it wasn’t deleted.",
      kind: :warning,
    )
  } else {
    sketch.forget_history(id)
  }
}

pub fn duplicate() {
  var twin = copy @held.open_map()
  twin.rename("{twin.title()} copy")
  switch_maps(it => it.add(twin))
}

pub fn discard(texts: [Text]) {
  catch_up()
  @held.drop_damaged(texts)
  write()
  set_aside.remove(texts)
}

fn change(make_change: fn(edit Shelf)) {
  catch_up()
  @held.skip_ids(ids_to_skip())
  make_change(edit @held)
  write()
  disk.set_last_opened(@open_id)
}

fn ids_to_skip() -> u32 { u32(Random.below(1 << 32)) }

fn switch_maps(make_change: fn(edit Shelf)) {
  change(make_change)
  start_afresh()
}

// Saves all that's unsaved. Damaged text leaves the shelf once it has been set aside, and not
// before.
fn write() {
  @held.drop_damaged(set_aside.texts)
  disk.write(@held)
}

// Takes in what other tabs have done, and keeps this tab's unsaved work beside that. A tab may not
// have heard of it yet, so this also comes before each save.
fn catch_up() {
  last_seen = copy disk.saved
  if not @is_ready or not disk.read_again() { return }

  before = replace(edit @held, disk.saved)
  own_id = merging.merge(edit @held, last_seen, before, ids_to_skip())
  @held.open(own_id)
  has_new_damage = set_aside.add_and_find_new(@held.damaged, last_seen.damaged)
  forget_changed_maps(before)

  // A map that has just been damaged is missing too, and has a notice of its own.
  if @open_id != own_id and not has_new_damage { announce_deletion(before.open_map()) }
}

// Undo, and what's chosen on the board, mean nothing in a map that another tab has changed.
fn forget_changed_maps(before: Shelf) {
  for at, id in before.ids {
    if @held.holds(id, before.maps[at]) { continue }
    sketch.forget_history(id)
    if at == before.open_at { start_afresh() }
  }
}

fn announce_deletion(map: Level) {
  toasts.show("“{names.title(map)}” was deleted in another tab.", kind: :warning, duration: 0s)
}

// Forgets what was chosen and shown in the map that was on the board before.
fn start_afresh() {
  commands.run(:cancel)
  playback.finish()
  camera.fit()
  if sketch.map.rooms.is_empty() { commands.run(:pick(:room)) }
}
