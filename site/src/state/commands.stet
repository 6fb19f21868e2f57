// The commands that have keyboard shortcuts. The buttons run them from here too.
import widgets/shortcuts { Command }
import ./camera
import ./editor
import ./playback
import ./pointer
import ./sketch
import ./spotlight
import ./tools { Tool }

pub type Action = pick(Tool) | add_room | play | fit | undo | redo | remove | cancel

pub fn key_for(tool: Tool) -> Text { "{Int(tool) + 1}" }

fn picking(tool: Tool) -> Command<Action> {
  Command { id: :pick(tool), label: "{tool.label} tool", keys: key_for(tool) }
}

pub const all: List<Command<Action>> = Tool.all.map(picking) + others

const others: List<Command<Action>> = [
  Command { id: :add_room, label: "Add a room", keys: "n" },
  Command { id: :play, label: "Play or pause", keys: "p" },
  Command { id: :fit, label: "Show the whole map", keys: "f" },
  Command { id: :undo, label: "Undo", keys: "mod+z" },
  Command { id: :redo, label: "Redo", keys: "mod+shift+z" },
  Command { id: :remove, label: "Delete the selection", keys: "delete" },
  Command { id: :remove, label: "Delete the selection", keys: "backspace" },
  Command { id: :cancel, label: "Cancel", keys: "escape" },
]

pub fn run(command: Action) {
  pointer.abandon()
  match command {
    :pick(tool) => {
      tools.pick(tool)
      editor.select(none)
    }
    :add_room => tools.add_room(sketch.shapes.free_spot(camera.middle()))
    :play => playback.play_or_pause()
    :fit => camera.fit()
    :undo => sketch.step_back()
    :redo => sketch.step_forward()
    :remove => editor.remove_selection()
    :cancel => {
      run(:pick(:select))
      spotlight.clear()
    }
  }
}
