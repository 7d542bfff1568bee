// The words round the map.
import icons { Icon }

import ../drawing/tints
import ../rules/grid { Cell }
import ../state/bench
import ../state/display
import ../state/polder
import ../words/units { meters }
import ../state/results

pub view MapTitle() {
  grid = polder.grid

  <div class="map-title">
    <h2>{polder.plan.name}</h2>
    <span class="extent">"{grid.columns} × {grid.rows} cells of {polder.scale.width()}"</span>
    <span class="next-end" role="status">
      if bench.first_end is some(cell) { "From {grid.name_of(cell)}: choose the other end" }
    </span>
    <span class="readout">
      if display.hovered is some(cell) { {read_out(cell)} }
    </span>
  </div>
}

fn read_out(cell: Cell) -> Text {
  ground = "{polder.grid.name_of(cell)}: ground {meters(polder.plan.ground[cell])}"
  flood = (results.study else return ground).after.flood
  water = if flood.depth(cell) > 0 { ", fills {flood.depth(cell)} cm deep" } else { "" }
  "{ground}{water}, drains to {polder.grid.name_of(flood.drains[cell].outlet)}"
}

pub view Legend() {
  <ul class="legend" aria-label="Legend">
    <li>
      <span class="ramp">
        for band in 0..tints.ground_bands { <i class="ground-{band}"></i> }
      </span>
      "{meters(polder.terrain.lowest())} to {meters(polder.terrain.highest())}"
    </li>
    if results.deepest > 0 {
      <li>
        <span class="ramp">
          for band in 0..tints.water_bands { <i class="water-{band}"></i> }
        </span>
        "0 to {results.deepest} cm deep"
      </li>
    }

    <li><span class="swatch frontier"></span>"Frontier"</li>
    <li><span class="gap-pin"></span>"Gap"</li>
    if not bench.tied_cells.is_empty() { <li><span class="swatch tie"></span>"Tied with it"</li> }
    <li><span class="outlet-pin outlet-0"><Icon name={icons.fan}/></span>"Outlet"</li>
    <li><span class="swatch divide"></span>"Divide"</li>
    if polder.has_culverts { <li><span class="swatch pipe"></span>"Culvert"</li> }
    if polder.has_earthworks {
      <li><span class="swatch dug"></span>"Lowered"</li>
      <li><span class="swatch built"></span>"Raised"</li>
      <li><span class="swatch now-dry"></span>"Now dry"</li>
    }
  </ul>
}
