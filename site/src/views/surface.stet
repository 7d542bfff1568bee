// The clear sheet over the map that hears the pointer.
import ./pins { Pin }
import ../state/display
import ../rules/grid { Cell }
import ../state/bench
import ../state/polder

pub view Surface() {
  <div
    id="map"
    class="surface"
    class.is-editing={bench.tool != :inspect}
    role="application"
    aria-label="Polder map"
    tabindex="0"
    on.click={if cell_under(event) is some(cell) { bench.use_tool(cell) }}
    on.pointermove={display.point_at(cell_under(event))}
    on.pointerleave={display.point_at(none)}
  >
    if display.hovered is some(cell) { <Pin cell={cell} class="hovered"/> }
  </div>
}

fn cell_under(event: PointerEvent) -> Cell? {
  column = try (event.x / event.width * F64(polder.grid.columns)).floor().to_int()
  row = try (event.y / event.height * F64(polder.grid.rows)).floor().to_int()
  polder.grid.cell_at(column, row)
}
