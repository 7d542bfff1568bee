// The clear sheet over the map that hears the pointer and the keys.
import ../rules/grid { Cell }
import ../state/bench
import ../state/display
import ../state/polder
import ./pins { Pin }

// A click's own position is cut to whole pixels, so the highlight says which cell it's for.
pub view Surface() {
  // A finger has left the map by the time of its click, and taken the highlight with it.
  var released_on: Cell? = none

  <div
    class="surface"
    role="application"
    aria-label="Polder map"
    tabindex="0"
    on.keydown={press(event)}
  >
    <div
      class="surface"
      class.is-editing={bench.tool != :inspect}
      role="presentation"
      on.pointerover={display.point_at(cell_under(event))}
      on.pointermove={display.point_at(cell_under(event))}
      on.pointerleave={display.point_at(none)}
      on.pointerup={@released_on = display.hovered}
      on.click={if @released_on.take() is some(cell) { bench.use_tool(cell) }}
    >
      if display.hovered is some(cell) { <Pin cell={cell} class="hovered"/> }
    </div>
    if bench.selected is some(cell) { <Pin cell={cell} id="cursor"/> }
  </div>
}

fn cell_under(event: PointerEvent) -> Cell? {
  column = try (event.x / event.width * F64(polder.grid.columns)).floor().to_int()
  row = try (event.y / event.height * F64(polder.grid.rows)).floor().to_int()
  polder.grid.cell_at(column, row)
}

fn press(event: KeyEvent) {
  if event.alt or event.ctrl or event.meta { return }
  match event.key {
    "ArrowLeft" => move_cursor(-1, 0)
    "ArrowRight" => move_cursor(1, 0)
    "ArrowUp" => move_cursor(0, -1)
    "ArrowDown" => move_cursor(0, 1)
    "Enter" | " " => if bench.selected is some(cell) { bench.use_tool(cell) }
    "Escape" => bench.select(none)
    else => return
  }

  event.prevent_default()
}

// The first press selects the first cell. A map that scrolls follows the cursor.
action move_cursor(across: Int, down: Int) {
  restart if running

  grid = polder.grid
  bench.select(match bench.selected {
    some(cell) => grid.cell_at(grid.column_of(cell) + across, grid.row_of(cell) + down) else cell
    none => 0
  })

  await next_draw()
  Window.scroll_into_view("cursor")
}
