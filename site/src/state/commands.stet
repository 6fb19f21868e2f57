// The commands that have keyboard shortcuts. The buttons run them from here too.
import widgets/shortcuts { Command }
import ./camera
import ./editor
import ./playback
import ./pointer
import ./sketch
import ./spotlight

pub type Action = play | fit | undo | redo | remove | cancel

pub const all: List<Command<Action>> = [
  Command { id: :play, label: "Play or pause", keys: "p" },
  Command { id: :fit, label: "Show the whole map", keys: "f" },
  Command { id: :undo, label: "Undo", keys: "mod+z" },
  Command { id: :redo, label: "Redo", keys: "mod+shift+z" },
  Command { id: :remove, label: "Delete the selection", keys: "delete" },
  Command { id: :remove, label: "Delete the selection", keys: "backspace" },
  Command { id: :cancel, label: "Cancel", keys: "escape" },
]

pub fn run(command: Action) {
  pointer.abandon()
  match command {
    :play => playback.play_or_pause()
    :fit => camera.fit()
    :undo => sketch.step_back()
    :redo => sketch.step_forward()
    :remove => editor.remove_selection()
    :cancel => {
      editor.select(none)
      spotlight.clear()
    }
  }
}
