// The page's keyboard shortcuts, and the help that lists them.
import widgets/dialog
import widgets/shortcuts { Command }

import ../state/bench { Tool }
import ../state/display
import ../state/replay

type Shortcut = play | back | forward | first | last | pick_up(Tool) | heights | undo | redo | help

const commands: List<Command<Shortcut>> = [
  Command { id: :play, label: "Play or pause", keys: "p" },
  Command { id: :back, label: "Step back", keys: "," },
  Command { id: :forward, label: "Step forward", keys: "." },
  Command { id: :first, label: "To the start", keys: "s" },
  Command { id: :last, label: "To the end", keys: "e" },
  Command { id: :heights, label: "Show or hide heights", keys: "h" },
  Command { id: :pick_up(:inspect), label: "Inspect", keys: "i" },
  Command { id: :pick_up(:lower), label: "Lower", keys: "l" },
  Command { id: :pick_up(:raise), label: "Raise", keys: "r" },
  Command { id: :pick_up(:outlet), label: "Outlet", keys: "o" },
  Command { id: :pick_up(:culvert), label: "Culvert", keys: "c" },
  Command { id: :undo, label: "Undo", keys: "mod+z" },
  Command { id: :redo, label: "Redo", keys: "mod+shift+z" },
  Command { id: :help, label: "Help", keys: "?" },
]

var listener = shortcuts.Listener()
pub var is_help_open = false

pub fn show_help() { @is_help_open = true }

pub fn press(event: KeyEvent) {
  if event.key == "Escape" { bench.drop_first_end() }
  match @listener.press(event, commands) else return {
    :play => replay.toggle()
    :back => replay.go_to(replay.step - 1)
    :forward => replay.go_to(replay.step + 1)
    :first => replay.go_to(0)
    :last => replay.go_to(replay.last_step)
    :pick_up(tool) => bench.pick_up(tool)
    :heights => display.toggle_heights()
    :undo => bench.undo()
    :redo => bench.redo()
    :help => show_help()
  }
}

pub view Help() {
  <dialog.Dialog class="help" aria-label="How it works" on.close={@is_help_open = false}>
    <header class="row">
      <h2>"How it works"</h2>
      <button class="end" on.click={@is_help_open = false}>"Close"</button>
    </header>
    <ol>
      <li>"The frontier starts as the outlets."</li>
      <li>"Its lowest cell is taken. No other way out can be lower than this one."</li>
      <li>
        "Each new neighbor gets an arrow to that cell, and joins the frontier. One that's lower is in a hollow, and is first raised to that cell's level."
      </li>
    </ol>
    <p>
      "This shows the most water that the ground can hold, with outlets that take all that reaches them. It knows nothing of rainfall, soil or a pump's capacity."
    </p>
    <p>
      "A survey doesn't show culverts, so add them yourself. A culvert's two ends are neighbors, however far apart they are. Escape drops a first end that you've chosen."
    </p>
    <h3>"Keys"</h3>
    <p>"On the map, the arrow keys choose a cell, and Enter clicks it."</p>
    <shortcuts.Sheet commands={commands}/>
  </dialog.Dialog>
}
