// The keyboard's shortcuts. The help lists these same commands.
import widgets/shortcuts { Command }
import ./dock
import ./game
import ./hand
import ./rules/building { Tool }
import ./stage
import ./viewport

pub type Order =
  | choose(Tool?)
  | step(across: Int, down: Int)
  | zoom(F64)
  | take_back
  | pause
  | hurry
  | help

pub live all: List<Command<Order>> = [
  choosing(:melt, "1"),
  choosing(:door, "2"),
  choosing(:nursery, "3"),
  choosing(:farm, "4"),
  choosing(:window, "5"),
  choosing(:refreeze, "6"),
  choosing(none, "7"),
  choosing(:hearth, "8"),
  Command { id: Order.take_back, label: "Take back", keys: "z" },
  Command { id: Order.take_back, label: "Take back", keys: "mod+z" },
  Command { id: Order.help, label: "How to play", keys: "?" },
  Command { id: Order.step(0, -1), label: "Move up", keys: "up" },
  Command { id: Order.step(0, 1), label: "Move down", keys: "down" },
  Command { id: Order.step(-1, 0), label: "Move left", keys: "left" },
  Command { id: Order.step(1, 0), label: "Move right", keys: "right" },
  Command { id: Order.zoom(1.25), label: "Zoom in", keys: "plus" },
  Command { id: Order.zoom(0.8), label: "Zoom out", keys: "-" },
  Command { id: Order.pause, label: "Pause", keys: "p" },
  Command { id: Order.hurry, label: "Fast forward", keys: "f" },
]

fn choosing(tool: Tool?, keys: shortcuts.Keys) -> Command<Order> {
  Command { id: Order.choose(tool), label: dock.title_of(tool), keys }
}

var listener = shortcuts.Listener()

pub fn press(key: KeyEvent) {
  // Many keyboards need Shift for a plus, which the help needn't list twice.
  shifted_plus = Command { id: Order.zoom(1.25), label: "Zoom in", keys: "shift+plus" }
  order = @listener.press(key, @all + [shifted_plus]) else return
  match order {
    :choose(tool) => hand.choose(tool)
    :step(across, down) => stage.step(across, down)
    :zoom(factor) => viewport.zoom(factor)
    // A held key would go on to say that there's no cut to take back.
    :take_back => if not key.repeat { hand.take_back() }
    :pause => game.toggle(:paused)
    :hurry => game.toggle(:fast)
    :help => game.cover(:help)
  }
}
