// Ways for tests to make terrains.
import ./flood { Flood }
import ./grid { Cell, Grid }
import ./terrain { Height, Terrain }

pub fn terrain_of(
  columns: Int,
  ground: [Height],
  outlets: [Cell],
  joins_corners: Bool = true,
) -> Terrain {
  grid = Grid { columns, rows: ground.size / columns, joins_corners }
  Terrain { grid, ground, is_outlet: List.filled_by(ground.size, cell => outlets.has(cell)) }
}

// A terrain of one row, which can be worked out by hand.
pub fn strip(ground: [Height], outlets: [Cell]) -> Terrain {
  terrain_of(ground.size, ground, outlets)
}

pub type Few = Int where 1 <= it <= 7
pub type Rise = Int where -2 <= it <= 3

// A terrain to generate. It has only a few heights, so that it's full of ties.
pub data Sketch {
  columns: Few,
  rows: Few,
  rises: [Rise; 49],
  outlets: [u8; 3],
  joins_corners: Bool,
}

pub fn Sketch.terrain(self) -> Terrain {
  size = @columns * @rows
  ground: List<Height> = List.filled_by(size, cell => Height(@rises[cell] * 10))
  terrain_of(
    @columns,
    ground,
    @outlets.map(outlet => Int(outlet) % size),
    joins_corners: @joins_corners,
  )
}

pub fn flooded(terrain: Terrain) -> Flood { Flood.of(terrain) else panic("it has no outlet") }
