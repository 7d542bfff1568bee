// The document that someone works on: a surveyed polder, and the earthworks that they're trying.
import json { Json }

import ./grid { Cell }
import ./terrain { CellWidth, Height, Terrain }

// `ground` has the heights after the earthworks. Both sets of heights share the survey's outlets,
// so any difference between their floods is due to the earthworks.
pub data Plan { name: Text, cell_width: CellWidth, survey: Terrain, ground: List<Height> }
  where ground.size == survey.ground.size

pub Plan is Json

pub fn Plan.new(name: Str, survey: Terrain, cell_width: CellWidth) -> Plan {
  Plan { name, cell_width, survey, ground: survey.ground }
}

pub fn Plan.terrain(self) -> Terrain { Terrain { ..@survey, ground: @ground } }

pub fn Plan.changed_cells(self) -> List<Cell> {
  @survey.cells().filter(cell => @ground[cell] != @survey.ground[cell])
}

// The centimeters that have been dug out of all the cells, and those that have been added.
pub fn Plan.earth_moved(self) -> (Int, Int) {
  rises = @changed_cells().map(cell => Int(@ground[cell]) - @survey.ground[cell])
  (rises.sum(rise => max(-rise, 0)), rises.sum(rise => max(rise, 0)))
}

pub fn Plan.set_height(edit self, cell: Cell, height: Height) {
  require 0 <= cell < @ground.size

  // Earthworks touch one cell, and never the survey that they're compared with.
  claim @ground == (old @ground).with_item_at(cell, height)
  claim identical(@survey, old @survey)

  @ground[cell] = height
}

pub fn Plan.restore_ground(edit self) { @ground = @survey.ground }

// Later earthworks are then compared with the ground as it is now.
pub fn Plan.keep_ground(edit self) { @survey.ground = @ground }

pub fn Plan.toggle_outlet(edit self, cell: Cell) {
  @survey.is_outlet[cell] = not @survey.is_outlet[cell]
}

pub fn Plan.toggle_corners(edit self) {
  @survey.grid.joins_corners = not @survey.grid.joins_corners
}

pub fn Plan.open_lowest_edge_cell(edit self) {
  lowest = @edge().min_by(cell => @ground[cell]) else panic("every grid has an edge")
  @survey.is_outlet[lowest] = true
}

pub fn Plan.open_whole_edge(edit self) {
  for cell in @edge() { @survey.is_outlet[cell] = true }
}

fn Plan.edge(self) -> List<Cell> {
  @survey.cells().filter(cell => @survey.grid.is_on_edge(cell))
}
