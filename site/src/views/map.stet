import ../drawing/shapes { side }
import ../rules/grid { column_name }
import ../state/bench
import ../state/display
import ../state/polder
import ../state/replay
import ./layers
import ./pins { Pins }
import ./surface { Surface }
import ../state/results

pub view PolderMap() {
  grid = polder.grid

  <div class="map-frame" class.with-heights={display.shows_heights}>
    <div class="map" style.--columns="{grid.columns}" style.--rows="{grid.rows}">
      <Rulers/>
      <div class="map-sheet">
        <svg viewBox="0 0 {grid.columns * side} {grid.rows * side}" aria-hidden="true">
          <layers.Ground/>
          if results.study is some(study) {
            <layers.Search outcome={study.after} step={replay.step}/>
            if bench.selected is some(cell) {
              <layers.Selection outcome={study.after} cell={cell}/>
            }
          }
          <layers.Earthworks/>
          <layers.CulvertLayer/>
          <path class="tied" d={shapes.squares(grid, bench.tied_cells, inset: 3)}/>
          if bench.selected is some(cell) {
            <path class="cursor" d={shapes.squares(grid, [cell])}/>
          }
          if display.shows_heights { <layers.Heights/> }
        </svg>
        if results.study is some(study) { <Pins study={study}/> }
        <Surface/>
      </div>
    </div>
  </div>
}

view Rulers() {
  <div class="ruler across" aria-hidden="true">
    for column in 0..polder.grid.columns { <span><i>{column_name(column)}</i></span> }
  </div>
  <div class="ruler down" aria-hidden="true">
    for row in 1..=polder.grid.rows { <span><i>"{row}"</i></span> }
  </div>
}
