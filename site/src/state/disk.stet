// The maps as the browser's storage has them.
import json
import ../rules/examples
import ../rules/shelf { Shelf }

// The tabs share this. Its area, unlike the usual one, keeps the latest edits if the browser
// crashes.
pub const key = "maps"

var text = Storage.get(:unsent, key)

// Its open map is the one that was last opened in any tab.
pub var saved = shelf_in(@text)

fn shelf_in(found: Text?) -> Shelf { shelf.from_text(found else return Shelf(examples.foundry)) }

// Returns false if the storage is as this tab last saw it.
pub fn read_again() -> Bool {
  newest = Storage.get(:unsent, key)
  if newest == @text { return false }
  (@text, @saved) = (newest, shelf_in(newest))
  true
}

// If there's no room, `saved` stays as it was.
pub fn write(wanted: Shelf) {
  newest = json.encode(wanted)
  if Storage.set(:unsent, key, newest) { (@text, @saved) = (newest, wanted) }
}
