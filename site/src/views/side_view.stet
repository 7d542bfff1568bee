import ../drawing/section { Section }
import ../drawing/spacing { GapPin, crowded_widths }
import ../rules/grid { Cell }
import ../rules/puddles { shown_ponds }
import ../rules/study { Study }
import ../state/display
import ../words/units { meters }

// Beyond this many, the smaller ponds' numbers would only hide the drawing.
const most_pins = 10

// Draws the ground and the water along some cells, and `pins` draws the gaps among them. Its
// children lie over the drawing.
pub view SideView(study: Study, cells: List<Cell>, pins: view(List<GapPin>), children: view()) {
  live drawing = Section.through(study.after.flood, cells)
  live gaps = gaps_among(study, shown_ponds(study.after, display.puddle_depth), cells, @drawing)

  <div class="side-view">
    <div class="axis">
      <span>{meters(@drawing.highest)}</span><span>{meters(@drawing.lowest)}</span>
    </div>
    <div class="plot">
      <svg
        viewBox="0 {-@drawing.top()} {cells.size} {@drawing.height()}"
        preserveAspectRatio="none"
        aria-hidden="true"
      >
        <path class="water" d={@drawing.water}/>
        <path class="land" d={@drawing.ground}/>
      </svg>
      pins(@gaps)
      children()
    </div>
  </div>
}

// These are all drawn, even if they overlap.
pub view AllPins(gaps: List<GapPin>) {
  for gap in gaps key gap.name { <NumberedGap gap={gap}/> }
}

// player.css hides each of these at the widths that it lists, but only in the timeline.
pub view SpacedPins(gaps: List<GapPin>) {
  live crowded = crowded_widths(gaps)

  for rank, gap in gaps key gap.name {
    <NumberedGap gap={gap} data-crowded-at={@crowded[rank].map(width => "{width}").join(" ")}/>
  }
}

view NumberedGap(gap: GapPin, ...span) {
  <span class="gap-pin" aria-hidden="true" style.left="{gap.left}%" style.top="{gap.top}%" ...>
    {gap.name}
  </span>
}

// Pins for those of the ponds whose gaps are among the cells.
fn gaps_among(study: Study, ponds: [Int], cells: [Cell], drawing: Section) -> List<GapPin> {
  var found = List<GapPin>()
  for index in ponds {
    pond = study.after.ponds[index]
    place = cells.find(pond.gap) else continue
    found.push(GapPin {
      name: study.names[index],
      left: (F64(place) + 0.5) * 100.0 / F64(cells.size),
      top: drawing.percent_down(pond.level),
    })

    if found.size == most_pins { break }
  }

  found
}
