// The cells that hold a pond's level along with its gap.
import ./flood { Flood }
import ./grid { Cell }

// The other cells along a gap's arrows whose ground is exactly as high, in the order of the arrows.
pub fn tied_with(flood: Flood, gap: Cell) -> List<Cell> {
  require 0 <= gap < flood.size()

  flood.route(gap)[1..].filter(cell => flood.terrain.ground[cell] == flood.terrain.ground[gap])
}
