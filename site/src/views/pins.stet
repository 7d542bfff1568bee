import icons { Icon }

import ../drawing/scene { hue_of }
import ../rules/grid { Cell }
import ../rules/study { Study }
import ../state/polder
import ../state/replay

// Rough ground has hundreds of puddles, whose numbers would hide the map. Their gaps get dots.
const most_numbered = 24

// These are HTML, so that they stay the same size at any size of grid.
pub view Pins(study: Study) {
  for catchment in study.after.catchments {
    <Pin
      cell={catchment.outlet}
      class="outlet-pin outlet-{hue_of(study.after, catchment.outlet)}"
      class.shares-cell={study.after.pond_of(catchment.outlet) is not none}
    >
      <Icon name={icons.fan}/>
    </Pin>
  }

  for index, pond in study.after.ponds key pond.gap {
    if study.after.flood.step_of(pond.gap) > replay.step { continue }
    <Pin
      cell={pond.gap}
      class="gap-pin"
      class.is-minor={index >= most_numbered}
      class.shares-cell={study.after.flood.terrain.is_outlet[pond.gap]}
    >
      {study.names[index]}
    </Pin>
  }
}

pub view Pin(cell: Cell, children: view(), ...span) {
  <span
    class="pin"
    style.--column="{polder.grid.column_of(cell)}"
    style.--row="{polder.grid.row_of(cell)}"
    ...
  >
    children()
  </span>
}
