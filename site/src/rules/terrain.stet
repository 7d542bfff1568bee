import json { Json }

import ./culverts { Culverts }
import ./grid { Cell, Grid }

// Heights are whole centimeters, so that ties and totals are exact. The range covers all the land
// on Earth.
pub type Height = Int where -50_000 <= it <= 900_000

// The side of one square cell, in meters.
pub type CellWidth = F64 where 0.1 <= it <= 10_000.0

// An outlet takes away any water that reaches its cell, as a pumping station or a sluice does.
pub data Terrain {
  grid: Grid,
  ground: List<Height>,
  is_outlet: List<Bool>,
  culverts: Culverts = Culverts(),
} where ground.size == grid.size() and is_outlet.size == grid.size() and culverts.fit(grid)

pub Terrain is Json

// Makes a terrain that has no outlets or culverts yet.
pub fn Terrain.new(grid: Grid, ground: [Height]) -> Terrain {
  require ground.size == grid.size()

  Terrain { grid, ground, is_outlet: List.filled(ground.size, false) }
}

pub fn Terrain.size(self) -> Size { @ground.size }

pub fn Terrain.cells(self) -> List<Cell> { List.filled_by(@size(), cell => cell) }

pub fn Terrain.lowest(self) -> Height { @ground.min() else panic("a grid has cells") }
pub fn Terrain.highest(self) -> Height { @ground.max() else panic("a grid has cells") }

// Whether water can pass straight from one cell to the other, over the ground or through a culvert.
// Two such cells are each other's neighbors.
pub spec fn Terrain.joins(self, a: Cell, b: Cell) -> Bool {
  opaque

  claim if result { @grid.has(a) and @grid.has(b) and a != b }

  @grid.touches(a, b) or @culverts.has_between(a, b)
}

// The cells that touch this one come first, and then the far ends of its culverts.
pub fn Terrain.neighbors(self, cell: Cell) -> List<Cell> {
  require @grid.has(cell)
  claim every other in result { @joins(cell, other) }
  claim every other in 0..@size() {
    if @joins(cell, other) { result.has(other) }
  }

  @grid.neighbors(cell) + @culverts.far_ends(cell)
}

pub proof fn joining_is_mutual(terrain: Terrain, a: Cell, b: Cell) {
  about terrain.joins(a, b)
  claim terrain.joins(a, b) == terrain.joins(b, a)
}
