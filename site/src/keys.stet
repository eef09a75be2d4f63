// The keys that work anywhere on the page.
import widgets/shortcuts { Command }
import ./receiver
import ./rules/point { Point, point }
import ./workshop

pub type Action = add_snip | trace_hint | remove_snip | undo | redo | put_down | sweep

pub const commands: List<Command<Action>> = [
  Command { id: :add_snip, label: "Add a snip", keys: "a" },
  Command { id: :trace_hint, label: "Trace a hint", keys: "t" },
  Command { id: :remove_snip, label: "Remove the selected snip", keys: "delete" },
  Command { id: :undo, label: "Undo", keys: "mod+z" },
  Command { id: :redo, label: "Redo", keys: "mod+shift+z" },
  Command { id: :put_down, label: "Cancel a drag, or put a snip down", keys: "escape" },
  Command { id: :sweep, label: "Sweep the dial", keys: "s" },
]

var listener = shortcuts.Listener()

pub fn hear(event: KeyEvent) {
  if workshop.selected is not none and direction_of(event) is some(direction) {
    event.prevent_default()
    workshop.nudge(direction * (if event.shift { 1.0 } else { workshop.hair }))
    return
  }

  // A Mac's Delete key sends Backspace.
  if event.key == "Backspace" { workshop.remove_snip() }
  if @listener.press(event, commands) is some(command) { run(command) }
}

fn run(command: Action) {
  match command {
    :add_snip => workshop.add_snip()
    :trace_hint => workshop.trace_hint()
    :remove_snip => workshop.remove_snip()
    :undo => workshop.undo()
    :sweep => receiver.toggle_sweep()
    :redo => workshop.redo()
    :put_down => workshop.put_down()
  }
}

// With another modifier, an arrow key is the browser's.
fn direction_of(event: KeyEvent) -> Point? {
  if event.alt or event.ctrl or event.meta { return none }
  match event.key {
    "ArrowLeft" => point(-1.0, 0.0)
    "ArrowRight" => point(1.0, 0.0)
    "ArrowUp" => point(0.0, -1.0)
    "ArrowDown" => point(0.0, 1.0)
    else => none
  }
}
