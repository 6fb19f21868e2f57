// A field is saved when the browser reports a change, which it doesn't do for one that goes away
// while it has the focus.
import browser

// Saves what's being typed, as leaving its field would. Await this before opening another map.
pub fn finish() {
  field = document.active_element?.as<HTMLInputElement>() else return
  field.blur()
  field.focus()
  await next_draw()
}

task finish_before_leaving {
  loop {
    await Window.wait_for(["pagehide", "visibilitychange"])
    await finish()
  }
}
