// Stays for as long as this tab has work that the browser wouldn't save.
import ../names
import ../state/library

pub view UnsavedNotice() {
  titles = library.unsaved.map(map => "“{names.title(map)}”").join(", ")

  <div class="alert warning unsaved" role="alert">
    "Your work on {titles} isn’t saved, as the browser’s storage is full or blocked. Download it "
    "from the Maps menu, or delete another map to make room. Each edit tries again."
  </div>
}
