// The keyboard's shortcuts. The same list is shown in the help.
import widgets/shortcuts { Command }

import ./performance
import ./stage/tying
import ./workshop

pub type Order = perform | earlier | later | undo | redo

pub const all: List<Command<Order>> = [
  Command { id: :perform, label: "Perform, or stop", keys: "p" },
  Command { id: :earlier, label: "Rehearse the beat before", keys: "," },
  Command { id: :later, label: "Rehearse the next beat", keys: "." },
  Command { id: :undo, label: "Undo", keys: "mod+z" },
  Command { id: :redo, label: "Redo", keys: "mod+shift+z" },
]

var listener = shortcuts.Listener()

pub fn hear(event: KeyEvent) {
  if event.key == "Escape" { tying.let_go() }
  match @listener.press(event, all) else return {
    :perform => performance.toggle()
    :earlier => performance.stop_at(max(workshop.beat - 1, 0))
    :later => performance.stop_at(min(workshop.beat + 1, workshop.act.beats.size - 1))
    :undo => workshop.step_back()
    :redo => workshop.step_forward()
  }
}
