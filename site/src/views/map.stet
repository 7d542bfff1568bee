import icons { Icon }

import ../state/bench
import ./surface { Surface }
import ../drawing/scene { hue_of }
import ../drawing/shapes { side }
import ../rules/grid { Cell, column_name }
import ../rules/study { Study }
import ../state/polder
import ../state/replay
import ./layers

pub view PolderMap() {
  grid = polder.grid

  <div class="map-frame">
    <div class="map" style.--columns="{grid.columns}" style.--rows="{grid.rows}">
      <Rulers/>
      <div class="map-sheet">
        <svg viewBox="0 0 {grid.columns * side} {grid.rows * side}" aria-hidden="true">
          <layers.Ground/>
          if polder.study is some(study) {
            <layers.Search outcome={study.after} step={replay.step}/>
            if bench.selected is some(cell) {
              <layers.Selection outcome={study.after} cell={cell}/>
            }
          }
          <layers.Earthworks/>
          if bench.selected is some(cell) {
            <path class="cursor" d={shapes.squares(grid, [cell])}/>
          }
        </svg>
        if polder.study is some(study) { <Pins study={study}/> }
        <Surface/>
      </div>
    </div>
  </div>
}

view Rulers() {
  <div class="ruler across" aria-hidden="true">
    for column in 0..polder.grid.columns { <span><i>{column_name(column)}</i></span> }
  </div>
  <div class="ruler down" aria-hidden="true">
    for row in 1..=polder.grid.rows { <span><i>"{row}"</i></span> }
  </div>
}

// These are HTML, so that they stay the same size at any size of grid.
view Pins(study: Study) {
  for catchment in study.after.catchments {
    <Pin cell={catchment.outlet} class="outlet-pin outlet-{hue_of(study.after, catchment.outlet)}">
      <Icon name={icons.fan}/>
    </Pin>
  }

  for index, pond in study.after.ponds key pond.gap {
    if study.after.flood.step_of(pond.gap) > replay.step { continue }
    <Pin cell={pond.gap} class="gap-pin">{study.names[index]}</Pin>
  }
}

view Pin(cell: Cell, children: view(), ...span) {
  <span
    class="pin"
    style.--column="{polder.grid.column_of(cell)}"
    style.--row="{polder.grid.row_of(cell)}"
    ...
  >
    children()
  </span>
}
