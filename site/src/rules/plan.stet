// The document that someone works on: a surveyed polder, and the earthworks that they're trying.
import json { Json }

import ./culverts { Culverts }
import ./grid { Cell }
import ./terrain { CellWidth, Height, Terrain }

// `ground` and `culverts` are as the earthworks leave them. They share the survey's outlets, so any
// difference between the two floods is due to the earthworks.
pub data Plan {
  name: Text,
  cell_width: CellWidth,
  survey: Terrain,
  ground: List<Height>,
  culverts: Culverts = Culverts(),
} where ground.size == survey.ground.size and culverts.fit(survey.grid)

pub Plan is Json

pub fn Plan.new(name: Str, survey: Terrain, cell_width: CellWidth) -> Plan {
  Plan { name, cell_width, survey, ground: survey.ground, culverts: survey.culverts }
}

pub fn Plan.terrain(self) -> Terrain { Terrain { ..@survey, ground: @ground, culverts: @culverts } }

pub fn Plan.has_earthworks(self) -> Bool {
  @ground != @survey.ground or @culverts != @survey.culverts
}

pub fn Plan.changed_cells(self) -> List<Cell> {
  @survey.cells().filter(cell => @ground[cell] != @survey.ground[cell])
}

// The centimeters that have been dug out of all the cells, and those that have been added.
pub fn Plan.earth_moved(self) -> (Int, Int) {
  rises = @changed_cells().map(cell => Int(@ground[cell]) - @survey.ground[cell])
  (rises.sum(rise => max(-rise, 0)), rises.sum(rise => max(rise, 0)))
}

// How many culverts have been added to the survey's, and how many of those have been removed.
pub fn Plan.culverts_changed(self) -> (Int, Int) {
  (before, after) = (@survey.culverts.list, @culverts.list)
  (after.count(culvert => not before.has(culvert)), before.count(culvert => not after.has(culvert)))
}

pub fn Plan.set_height(edit self, cell: Cell, height: Height) {
  require 0 <= cell < @ground.size

  // Earthworks touch one cell, and never the survey that they're compared with.
  claim @ground == (old @ground).with_item_at(cell, height)
  claim identical(@survey, old @survey)

  @ground[cell] = height
}

pub fn Plan.restore_baseline(edit self) {
  @ground = @survey.ground
  @culverts = @survey.culverts
}

// Later earthworks are then compared with the ground and the culverts as they are now.
pub fn Plan.keep_as_baseline(edit self) { @survey = @terrain() }

pub fn Plan.toggle_outlet(edit self, cell: Cell) {
  @survey.is_outlet[cell] = not @survey.is_outlet[cell]
}

pub fn Plan.toggle_corners(edit self) {
  @survey.grid.joins_corners = not @survey.grid.joins_corners
}

pub fn Plan.open_lowest_edge_cell(edit self) {
  lowest = @edge().min_by(cell => @ground[cell]) else panic("every grid has an edge")
  @survey.is_outlet[lowest] = true
}

pub fn Plan.open_whole_edge(edit self) {
  for cell in @edge() { @survey.is_outlet[cell] = true }
}

fn Plan.edge(self) -> List<Cell> {
  @survey.cells().filter(cell => @survey.grid.is_on_edge(cell))
}
