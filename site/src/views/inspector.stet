// The panel about the selected cell, and about its pond if it has one.
import icons { Icon }

import ../rules/flood { Flood }
import ../rules/grid { Cell }
import ../rules/ponds { Pond }
import ../rules/puddles { is_puddle }
import ../rules/study { Study }
import ../rules/ties { tied_with }
import ../state/bench
import ../state/display
import ../state/polder
import ../words/narration { describe_far_ends, describe_ties, title_of }
import ../words/units { meters }
import ./buttons { IconButton }
import ./ground_editor { GroundEditor }
import ./side_view { AllPins, SideView }

pub view Inspector(study: Study, cell: Cell) {
  live place = study.after.pond_of(cell)

  <section class="panel inspector">
    <header>
      <h2 aria-live="polite">{title_of(study, cell)}</h2>
      <IconButton label="Deselect" on.click={bench.select(none)}><Icon name={icons.x}/></IconButton>
    </header>
    <GroundEditor cell={cell}/>
    <FarEnds cell={cell}/>
    if @place is some(place) {
      pond = study.after.ponds[place]
      if is_puddle(study.after, place, display.puddle_depth) {
        <p class="muted">
          "This pond is hidden, as a puddle no deeper than {display.puddle_depth.label}."
        </p>
      }
      <Ties study={study} gap={pond.gap}/>
      <PondFacts study={study} pond={pond} cell={cell}/>
    } else {
      <Route study={study} start={cell}/>
    }
  </section>
}

view FarEnds(cell: Cell) {
  far_ends = polder.plan.culverts.far_ends(cell)

  if far_ends.is_empty() { return }

  <p class="far-ends">{describe_far_ends(polder.grid, cell, far_ends)}</p>
}

view Ties(study: Study, gap: Cell) {
  tied = tied_with(study.after.flood, gap)

  if tied.is_empty() { return }

  <div class="ties">
    <p>{describe_ties(polder.grid, gap, tied)}</p>
    <button class="dig" on.click={bench.lower_together(gap)}>
      <Icon name={icons.shovel}/>"Lower them together by {bench.spadeful} cm"
    </button>
  </div>
}

view PondFacts(study: Study, pond: Pond, cell: Cell) {
  flood = study.after.flood
  is_gap = cell == pond.gap
  wet_cell = study.after.source_for(cell)

  <dl class="facts">
    <div><dt>"Spill level"</dt><dd>{meters(pond.level)}</dd></div>
    <div><dt>"Volume"</dt><dd>{polder.scale.volume(pond.volume)}</dd></div>
    <div>
      <dt>
        if is_gap { "Deepest" } else { "Depth here" }
      </dt>
      <dd>"{flood.depth(wet_cell)} cm"</dd>
    </div>
  </dl>
  <Route study={study} start={wet_cell}/>
  <div class="row">
    <button class="small" on.click={bench.rewind_to_gap(pond.gap)}>
      <Icon name={icons.rewind}/>"Rewind to the gap"
    </button>
    <button class="small" on.click={bench.watch_fill(pond)}>
      <Icon name={icons.droplets}/>"Watch it fill"
    </button>
  </div>
}

view Route(study: Study, start: Cell) {
  outlet = study.after.flood.drains[start].outlet

  if outlet == start {
    <p class="muted">"Water that reaches this cell leaves the polder."</p>
    return
  }

  route = study.after.flood.route(start)

  <figure class="route">
    <SideView study={study} cells={route} pins={AllPins}>
      <Crossings flood={study.after.flood} route={route}/>
    </SideView>
    <figcaption>
      "Along the arrows, from {polder.grid.name_of(start)} to outlet {polder.grid.name_of(outlet)}."
      if route.any(cell => study.after.flood.through_culvert(cell) is not none) {
        " Each upright bar is a culvert."
      }
    </figcaption>
  </figure>
}

// A culvert's ends are side by side in the drawing, so its mark goes on the line between them.
view Crossings(flood: Flood, route: List<Cell>) {
  for place, cell in route key cell {
    far_end = flood.through_culvert(cell) else continue
    <span
      class="crossing"
      role="img"
      aria-label="Culvert from {polder.grid.name_of(cell)} to {polder.grid.name_of(far_end)}"
      style.left="{F64(place + 1) * 100.0 / F64(route.size)}%"
    ></span>
  }
}
