// The layers of the map's drawing, from the ground up.
import ../drawing/scene { Scene }
import ../drawing/shapes { outline, squares }
import ../drawing/tints
import ../rules/grid { Cell }
import ../rules/outcome { Outcome }
import ../rules/terrain { Height, Terrain }
import ../state/bench
import ../state/display
import ../state/polder
import ../state/replay
import ../words/units { bare_meters }
import ../state/results

pub view Tiles(land: Terrain, limits: List<Height>) {
  <g class="tiles">
    for band, cells in scene.ground_layers(land, limits) key band {
      <path class="ground-{band}" d={squares(land.grid, cells)}/>
    }
  </g>
}

// The bands come from the baseline, so that digging one cell doesn't recolor the others.
pub view Ground() {
  <Tiles land={polder.terrain} limits={tints.ground_limits(polder.plan.baseline.ground)}/>
  <path class="shade" d={scene.shade(polder.terrain)}/>
  <path
    class="grid-lines"
    d={shapes.borders(polder.grid, (a, b) => a is not none and b is not none)}
  />
}

pub view Search(outcome: Outcome, step: Int) {
  live now = Scene.at(outcome, step, results.deepest, display.puddle_depth)

  grid = polder.grid
  frontier = squares(grid, @now.frontier, inset: 2)

  <g class="tiles">
    <path class="unseen" d={squares(grid, @now.unseen)}/>
    <path class="frontier-wash" d={frontier}/>
    for band, cells in @now.water key band {
      <path class="water-{band}" d={squares(grid, cells)}/>
    }
  </g>
  <path class="shore" d={outline(grid, @now.water.flat_map(cells => cells))}/>
  <path class="frontier" d={frontier}/>
  if 0 < step < grid.size() {
    <path class="latest" d={squares(grid, [outcome.flood.order[step - 1]])}/>
  }

  <path class="divides" d={scene.divides(outcome, step)}/>
  for hue, cells in @now.reached key hue {
    <path class="arrows outlet-{hue}" d={scene.arrows(outcome, cells, display.shows_heights)}/>
  }
}

// The selected cell's way out, and the shore of its pond, even if that has yet to fill.
pub view Selection(outcome: Outcome, cell: Cell) {
  if display.pond_shown_at(outcome, cell) is some(place) {
    <path class="chosen-shore" d={outline(polder.grid, outcome.ponds[place].cells)}/>
  }

  way_out = shapes.line_through(polder.grid, outcome.flood.route(outcome.source_for(cell)))

  <path class="way-out-edge" d={way_out}/>
  <path class="way-out" d={way_out}/>
}

pub view Earthworks() {
  plan = polder.plan
  changed = plan.changed_cells()
  lowered = changed.filter(cell => plan.ground[cell] < plan.baseline.ground[cell])
  raised = changed.filter(cell => plan.ground[cell] > plan.baseline.ground[cell])

  if results.study is some(study) {
    <path class="dried" d={shapes.hatching(polder.grid, study.dried_cells())}/>
  }
  <path class="lowered" d={squares(polder.grid, lowered, inset: 1)}/>
  <path class="raised" d={squares(polder.grid, raised, inset: 1)}/>
}

pub view CulvertLayer() {
  live ends = polder.plan.culverts.list.map(culvert => [culvert.first, culvert.second])
  live pipes = @ends.map(pair => shapes.line_through(polder.grid, pair)).join("")
  live mouths = shapes.dots(polder.grid, @ends.flat_map(pair => pair))

  <g class="culvert-layer">
    <path class="pipe-edges" d={@pipes}/>
    <path class="mouth-edges" d={@mouths}/>
    <path class="pipes" d={@pipes}/>
    <path class="mouths" d={@mouths}/>
    if results.study is some(study) {
      <path
        class="directions"
        d={scene.culvert_directions(study.after, replay.step, display.shows_heights)}
      />
    }
    if bench.first_end is some(cell) {
      <path class="first-end-edge" d={shapes.dots(polder.grid, [cell])}/>
      <path class="first-end" d={shapes.dots(polder.grid, [cell])}/>
    }
  </g>
}

pub view Heights() {
  <g class="heights">
    for cell, height in polder.plan.ground key cell {
      (x, y) = shapes.center(polder.grid, cell)
      <text x={x} y={y + 2}>{bare_meters(height)}</text>
    }
  </g>
}
