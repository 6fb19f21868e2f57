// Passing maps to other people. A map that comes in is added to the saved ones, and replaces none.
import browser
import router
import widgets/toasts
import ../rules/exchange
import ./library
import ./sketch
import ./typing

pub fn download() {
  Files.download(File([exchange.to_file(sketch.map)], "{sketch.map.title()}.json"))
}

pub action open_file(file: File) {
  queue if running

  await typing.finish()
  text = await Files.read_text(file)
  map = exchange.from_file(text else "")
    else return toasts.show("That file isn’t a map from this page.", kind: :error)
  library.bring_in(map)
}

// The map goes after the #, which a browser never sends to the page's host.
pub action copy_link() {
  skip if running

  (address, _) = router.url.cut('#')
  if await Clipboard.write("{window.origin}{address}#map={exchange.to_code(sketch.map)}") {
    toasts.show("Copied a link that holds this map as it is now.", kind: :success)
  } else {
    toasts.show("This browser wouldn’t copy the link. Download the map instead.", kind: :error)
  }
}

task open_link {
  run while library.is_ready
  restart on router.fragment()

  fragment = router.fragment()
  code = fragment.strip_prefix("map=") else return
  await typing.finish()

  // Otherwise a reload would open the link's map again, in place of the edited one. Only the
  // fragment goes, since with any other change the next link would load the page anew, and lose its
  // Undo.
  router.replace("#")
  match exchange.from_code(code) {
    some(map) => library.bring_in(map)
    none => toasts.show("That link’s map is damaged. It may have been cut short.", kind: :error)
  }
}
