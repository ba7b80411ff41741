// The keyboard. These lists feed both the keys and the help, so the two can't disagree.
import widgets/shortcuts { Command, Listener }
import ./aim
import ./blow
import ./bridges
import ./hand
import ./preview
import ./studio

pub type Deed =
  | cut
  | bridge
  | nudge(right: F64, down: F64)
  | turn(Int)
  | grow(Int)
  | cancel
  | undo
  | redo

// These work only while the bench has the focus, since buttons and sliders need the same keys.
pub const bench_commands: List<Command<Deed>> = [
  Command { id: :cut, label: "Cut", keys: "enter" },
  Command { id: :nudge(-1.0, 0.0), label: "Move left", keys: "left" },
  Command { id: :nudge(1.0, 0.0), label: "Move right", keys: "right" },
  Command { id: :nudge(0.0, -1.0), label: "Move up", keys: "up" },
  Command { id: :nudge(0.0, 1.0), label: "Move down", keys: "down" },
  Command { id: :nudge(-0.5, 0.0), label: "Half a step left", keys: "shift+left" },
  Command { id: :nudge(0.5, 0.0), label: "Half a step right", keys: "shift+right" },
  Command { id: :nudge(0.0, -0.5), label: "Half a step up", keys: "shift+up" },
  Command { id: :nudge(0.0, 0.5), label: "Half a step down", keys: "shift+down" },
  Command { id: :cancel, label: "Give up a drag", keys: "escape" },
]

pub const page_commands: List<Command<Deed>> = [
  Command { id: :turn(15), label: "Turn clockwise", keys: "r" },
  Command { id: :turn(-15), label: "Turn back", keys: "shift+r" },
  Command { id: :grow(1), label: "Larger", keys: "]" },
  Command { id: :grow(-1), label: "Smaller", keys: "[" },
  Command { id: :bridge, label: "Leave the bridges", keys: "b" },
  Command { id: :undo, label: "Undo", keys: "mod+z" },
  Command { id: :redo, label: "Redo", keys: "mod+shift+z" },
]

pub const all_commands = bench_commands + page_commands

var listener = Listener()

pub fn press(event: KeyEvent, commands: [Command<Deed>]) {
  deed = @listener.press(event, commands) else return
  hand.call_off_tap()
  match deed {
    :cut => if not event.repeat { blow.strike(event.time_stamp) }
    :bridge => bridges.leave(preview.offers)
    :nudge(right, down) => aim.place(aim.pose.moved_by(right, down))
    :turn(degrees) => aim.place(aim.pose.turned_by(degrees))
    :grow(millimeters) => aim.place(aim.tool.sized_to(aim.pose.length + millimeters))
    :cancel => hand.cancel()
    :undo => studio.undo()
    :redo => studio.redo()
  }
}
