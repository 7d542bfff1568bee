import icons { Icon }

import ../drawing/scene { hue_of }
import ../rules/grid { Cell }
import ../rules/puddles { shown_ponds }
import ../rules/study { Study }
import ../state/display
import ../state/polder
import ../state/replay

// Rough ground has hundreds of ponds, whose numbers would hide the map. Their gaps get dots.
const most_numbered = 24

// These are HTML, so that they stay the same size at any size of grid.
pub view Pins(study: Study) {
  live shown = shown_ponds(study.after, display.puddle_depth)

  for catchment in study.after.catchments {
    <Pin
      cell={catchment.outlet}
      class="outlet-pin outlet-{hue_of(study.after, catchment.outlet)}"
      class.shares-cell={display.pond_shown_at(study.after, catchment.outlet) is not none}
    >
      <Icon name={icons.fan}/>
    </Pin>
  }

  for rank, place in @shown key study.after.ponds[place].gap {
    pond = study.after.ponds[place]
    if study.after.flood.step_of(pond.gap) > replay.step { continue }
    <Pin
      cell={pond.gap}
      class="gap-pin"
      class.is-minor={rank >= most_numbered}
      class.shares-cell={study.after.flood.terrain.is_outlet[pond.gap]}
    >
      {study.names[place]}
    </Pin>
  }
}

pub view Pin(cell: Cell, children: view(), ...span) {
  <span
    class="pin"
    style.--column="{polder.grid.column_of(cell)}"
    style.--row="{polder.grid.row_of(cell)}"
    ...
  >
    children()
  </span>
}
