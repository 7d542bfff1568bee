import ../drawing/section { Section }
import ../rules/grid { Cell }
import ../rules/puddles { shown_ponds }
import ../rules/study { Study }
import ../state/display
import ../words/units { meters }

// Beyond this many, the smaller ponds' numbers would only hide the drawing.
const most_pins = 10

// Draws the ground and the water along some cells. Its children lie over the drawing.
pub view SideView(study: Study, cells: List<Cell>, children: view()) {
  live drawing = Section.through(study.after.flood, cells)
  live gaps = gaps_among(study, shown_ponds(study.after, display.puddle_depth), cells)

  <div class="side-view">
    <div class="axis">
      <span>{meters(@drawing.highest)}</span><span>{meters(@drawing.lowest)}</span>
    </div>
    <div class="plot">
      <svg
        viewBox="0 {-@drawing.top()} {cells.size} {@drawing.height()}"
        preserveAspectRatio="none"
        aria-hidden="true"
      >
        <path class="water" d={@drawing.water}/>
        <path class="land" d={@drawing.ground}/>
      </svg>
      for (pond, place) in @gaps key pond {
        <span
          class="gap-pin"
          aria-hidden="true"
          style.left="{(F64(place) + 0.5) * 100.0 / F64(cells.size)}%"
          style.top="{@drawing.percent_down(study.after.ponds[pond].level)}%"
        >
          {study.names[pond]}
        </span>
      }
      children()
    </div>
  </div>
}

// Those of the ponds whose gaps are among the cells, each with its gap's place there.
fn gaps_among(study: Study, ponds: [Int], cells: [Cell]) -> List<(Int, Int)> {
  var found = List<(Int, Int)>()
  for pond in ponds {
    if cells.find(study.after.ponds[pond].gap) is some(place) { found.push((pond, place)) }
    if found.size == most_pins { break }
  }

  found
}
