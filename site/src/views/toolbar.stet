// Chooses what a click on the map does.
import icons { Icon }

import ../state/bench { Tool }
import ../state/display
import ../state/polder
import ./buttons { IconButton }

pub view Toolbar() {
  <div class="toolbar">
    <div class="segmented" role="group" aria-label="What a click does">
      for tool in Tool.all {
        <button
          aria-pressed={bench.tool == tool}
          data-tip={tool.hint}
          on.click={bench.pick_up(tool)}
        >
          <ToolIcon tool={tool}/>{tool.label}
        </button>
      }
    </div>
    <select
      aria-label="Lower or raise by"
      value={bench.spadeful}
      on.change={bench.set_spadeful(value)}
    >
      for centimeters in [1, 5, 10, 25, 50, 100] {
        <option value="{centimeters}">"by {centimeters} cm"</option>
      }
    </select>
    <IconButton label="Undo" disabled={not polder.can_undo} on.click={bench.undo()}>
      <Icon name={icons.undo_2}/>
    </IconButton>
    <IconButton label="Redo" disabled={not polder.can_redo} on.click={bench.redo()}>
      <Icon name={icons.redo_2}/>
    </IconButton>
    <Switches/>
  </div>
}

view ToolIcon(tool: Tool) {
  match tool {
    :inspect => <Icon name={icons.mouse_pointer_2}/>
    :lower => <Icon name={icons.shovel}/>
    :raise => <Icon name={icons.mountain}/>
    :outlet => <Icon name={icons.fan}/>
    :culvert => <Icon name={icons.cylinder}/>
  }
}

view Switches() {
  <div class="switches">
    <label>
      <input
        type="checkbox"
        role="switch"
        checked={display.shows_heights}
        on.change={display.toggle_heights()}
      />
      "Heights"
    </label>
    <label data-tip="Water can pass between cells that share only a corner">
      <input
        type="checkbox"
        role="switch"
        checked={polder.grid.joins_corners}
        on.change={bench.change(it => it.toggle_corners())}
      />
      "Diagonal flow"
    </label>
  </div>
}
