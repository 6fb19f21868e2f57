// Offers the saved work that couldn't be read.
import browser
import widgets/dialog
import ../state/library

pub view DamageNotice() {
  <div class="alert warning damage" role="alert">
    <span class="grows">"Some saved work couldn’t be read. Download it to repair it."</span>
    <button class="small" on.click={download()}>"Download"</button>
    <button class="small" on.click={ask_to_discard(library.damaged)}>"Discard"</button>
  </div>
}

// Each piece starts a line. One map by itself can be opened as a file once it's repaired.
fn download() {
  Files.download(File([library.damaged.join("\n")], "Damaged maps.json"))
}

// Damage that's found while the question is open isn't discarded with the rest.
action ask_to_discard(texts: List<Text>) {
  skip if running

  if await dialog.confirm(
    "Discard the work that couldn’t be read?",
    "This can’t be undone. The maps in the menu stay.",
    accept: "Discard for good",
    is_destructive: true,
  ) {
    library.discard(texts)
  }
}
