// The menu that opens, makes and deletes maps.
import icons { Icon }
import widgets/dialog
import widgets/menus { Menu, MenuItem, RadioItem, Submenu }
import ../names
import ../rules/examples
import ../rules/level { Level }
import ../rules/shelf { MapId }
import ../state/library
import ../state/sharing
import ../state/sketch

pub view MapsMenu() {
  <Menu>
    view label() { "Maps"<Icon name={icons.chevron_down}/> }
    for at, id in library.held.ids key id {
      <RadioItem checked={id == library.open_id} on.click={library.open(id)}>
        {names.title(library.held.maps[at])}
      </RadioItem>
    }
    <hr/>
    <MenuItem on.click={library.bring_in(Level(""))}>"New map"</MenuItem>
    <Submenu>
      view label() { "Examples" }
      for example in examples.all key example.name {
        <MenuItem on.click={library.bring_in(example)}>"{example.name} example"</MenuItem>
      }
    </Submenu>
    <MenuItem on.click={library.duplicate()}>"Duplicate this map"</MenuItem>
    <MenuItem on.click={sharing.download()}>"Download this map"</MenuItem>
    <MenuItem on.click={ask_to_delete(library.open_id, sketch.map)}>"Delete this map…"</MenuItem>
  </Menu>
}

action ask_to_delete(id: MapId, map: Level) {
  skip if running

  question = "Delete “{names.title(map)}”?"
  if await dialog.confirm(
    question,
    "This can’t be undone.",
    accept: "Delete map",
    is_destructive: true,
  ) {
    library.remove(id, map)
  }
}
