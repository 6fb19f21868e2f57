// The saved maps, and which of them this tab has open.
import storage
import widgets/toasts
import ../names
import ../rules/examples
import ../rules/level { Level }
import ../rules/shelf { MapId, Shelf }
import ./camera
import ./commands
import ./playback
import ./set_aside
import ./sketch

// The tabs share this, and its open map is the one that was last opened in any of them. Its area,
// unlike the usual one, keeps the latest edits if the browser crashes.
live slot = storage.slot(
  "maps",
  Shelf(examples.foundry),
  from_text: read_shelf,
  area: :unsent,
  on.outside_change: catch_up(),
)

// This never gives none, since the slot would then overwrite the text that it last set aside.
fn read_shelf(text: Str) -> Shelf? { shelf.from_text(text) }

const tab_key = "open-map"

// The same maps, with this tab's own open.
pub var stored = opened_at(Storage.get(:session, tab_key)?.to_int() else @slot.value.open_id())
pub live open_id = @stored.open_id()

// All the saved work that couldn't be read.
pub live damaged = set_aside.texts + @stored.damaged.filter(text => not set_aside.texts.has(text))

task set_aside_at_start { set_aside.add(@stored.damaged) }

task remember_for_reload {
  restart on @open_id

  // If this is refused, a reload shows the map that was last opened.
  _ = Storage.set(:session, tab_key, "{@open_id}")
}

fn opened_at(id: MapId) -> Shelf {
  var newest = copy @slot.value
  newest.open(id)
  newest
}

pub fn save(before: Level, after: Level) {
  id = @open_id
  saved_as = change(it => it.save(id, before, after))
  @stored = opened_at(saved_as)
}

pub fn open(id: MapId) {
  if id == @open_id { change(it => it.open(id)) } else { switch_maps(it => it.open(id)) }
}

pub fn bring_in(map: Level) { switch_maps(it => it.bring_in(map)) }

pub fn remove(id: MapId, seen: Level) {
  shown = @open_id
  switch_maps(it => {
    it.remove(id, seen)
    it.open(shown)
  })

  if @stored.ids.has(id) {
    toasts.show(
      "“{names.title(seen)}” has just been changed, so it wasn’t deleted.",
      kind: :warning,
    )
  } else {
    sketch.forget_history(id)
  }
}

pub fn duplicate() {
  var twin = copy @stored.open_map()
  twin.rename("{twin.title()} copy")
  switch_maps(it => it.add(twin))
}

pub fn discard(texts: [Text]) {
  change(it => it.drop_damaged(texts))
  @stored = opened_at(@open_id)
  set_aside.remove(texts)
}

// Damaged text leaves the shelf once it has been set aside, and not before.
fn change<R: Owned>(make_change: pure fn(edit Shelf) -> R) -> R {
  safe = copy set_aside.texts
  @slot.change(it => {
    it.drop_damaged(safe)
    make_change(edit it)
  })
}

fn switch_maps(make_change: pure fn(edit Shelf)) {
  change(make_change)
  @stored = @slot.value
  start_afresh()
}

// Takes in what other tabs have done. If this tab hadn't heard of that when it makes a change of
// its own, this runs first.
fn catch_up() {
  known_damage = copy @damaged
  before = replace(edit @stored, opened_at(@open_id))
  set_aside.add(@stored.damaged)
  for at, id in before.ids {
    if @stored.get(id) == before.maps[at] { continue }
    sketch.forget_history(id)
    if at == before.open_at { start_afresh() }
  }

  // A map that has just been damaged is missing too, and has a notice of its own.
  if @open_id != before.open_id() and @damaged.all(text => known_damage.has(text)) {
    toasts.show(
      "“{names.title(before.open_map())}” was deleted in another tab.",
      kind: :warning,
      duration: 0s,
    )
  }
}

// Forgets what was chosen and shown in the map that was on the board before.
fn start_afresh() {
  commands.run(:cancel)
  playback.finish()
  camera.fit()
  if sketch.map.rooms.is_empty() { commands.run(:pick(:room)) }
}
