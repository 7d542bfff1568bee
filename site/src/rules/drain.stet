// What the search finds out about one cell, and what it means for that to be right.
import ./grid { Cell }
import ./terrain { Height, Terrain }

// - `level` is the filled level: the water's surface in a hollow, and the ground anywhere else.
// - `next` is the cell that the arrow points at. An outlet has none.
// - `outlet` is where the arrows end.
// - `gap` is the first dry cell along the arrows, whose ground sets the level.
pub data Drain { level: Height, next: Cell?, outlet: Cell, gap: Cell }

// An outlet stays dry. Any other cell takes its level and its outlet from the neighbor that it
// drains to.
pub spec fn follows_its_arrow(terrain: Terrain, drains: [Drain], cell: Cell) -> Bool {
  require drains.size == terrain.size() and 0 <= cell < drains.size

  drain = drains[cell]
  ground = terrain.ground[cell]
  match drain.next {
    none => terrain.is_outlet[cell]
      and drain.level == ground
      and drain.outlet == cell
      and drain.gap == cell
    some(next) => not terrain.is_outlet[cell]
      and 0 <= next < drains.size
      and terrain.joins(cell, next)
      and drain.level == max(ground, drains[next].level)
      and drain.outlet == drains[next].outlet
      and drain.gap == if drain.level > ground { drains[next].gap } else { cell }
  }
}

// A cell's outlet is a real one, and its gap is a dry cell whose ground is at its level.
pub spec fn names_real_cells(terrain: Terrain, drain: Drain) -> Bool {
  0 <= drain.outlet < terrain.size()
    and terrain.is_outlet[drain.outlet]
    and 0 <= drain.gap < terrain.size()
    and terrain.ground[drain.gap] == drain.level
}

// Standing water can't run off to a neighbor, and a neighbor that's also under water is held by
// the same gap.
pub spec fn is_at_rest(terrain: Terrain, drains: [Drain], cell: Cell, neighbor: Cell) -> Bool {
  require drains.size == terrain.size() and 0 <= cell < drains.size and 0 <= neighbor < drains.size

  (here, there) = (drains[cell], drains[neighbor])
  here.level <= terrain.ground[cell]
    or (here.level <= there.level
      and (there.level <= terrain.ground[neighbor] or here.gap == there.gap))
}
