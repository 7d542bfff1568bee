import json { Json }

import ./grid { Cell, Grid }

// Heights are whole centimeters, so that ties and totals are exact. The range covers all the land
// on Earth.
pub type Height = Int where -50_000 <= it <= 900_000

// The side of one square cell, in meters.
pub type CellWidth = F64 where 0.1 <= it <= 10_000.0

// An outlet takes away any water that reaches its cell, as a pumping station or a sluice does.
pub data Terrain { grid: Grid, ground: List<Height>, is_outlet: List<Bool> }
  where ground.size == grid.size() and is_outlet.size == grid.size()

pub Terrain is Json

// Makes a terrain that has no outlets yet.
pub fn Terrain.new(grid: Grid, ground: [Height]) -> Terrain {
  require ground.size == grid.size()

  Terrain { grid, ground, is_outlet: List.filled(ground.size, false) }
}

pub fn Terrain.size(self) -> Size { @ground.size }

pub fn Terrain.cells(self) -> List<Cell> { List.filled_by(@size(), cell => cell) }

pub fn Terrain.lowest(self) -> Height { @ground.min() else panic("a grid has cells") }
pub fn Terrain.highest(self) -> Height { @ground.max() else panic("a grid has cells") }
