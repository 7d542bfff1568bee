// The document that someone works on: a polder's baseline, and the earthworks that they're trying.
import json { Json }

import ./culverts { Culverts }
import ./grid { Cell }
import ./terrain { CellWidth, Height, Terrain }

// `baseline` is the terrain as it was pasted, or as it was last kept. `ground` and `culverts` are
// as the earthworks leave them. They share the baseline's outlets, so any difference between the
// two floods is due to the earthworks.
pub data Plan {
  name: Text,
  cell_width: CellWidth,
  baseline: Terrain,
  ground: List<Height>,
  culverts: Culverts = Culverts(),
} where ground.size == baseline.ground.size and culverts.fit(baseline.grid)

// The polders that people have saved call their baseline "survey".
pub Plan is Json { baseline as "survey" }

pub fn Plan.new(name: Str, baseline: Terrain, cell_width: CellWidth) -> Plan {
  Plan { name, cell_width, baseline, ground: baseline.ground, culverts: baseline.culverts }
}

pub fn Plan.terrain(self) -> Terrain {
  Terrain { ..@baseline, ground: @ground, culverts: @culverts }
}

pub fn Plan.has_earthworks(self) -> Bool {
  @ground != @baseline.ground or @culverts != @baseline.culverts
}

pub fn Plan.changed_cells(self) -> List<Cell> {
  @baseline.cells().filter(cell => @ground[cell] != @baseline.ground[cell])
}

// The centimeters that have been dug out of all the cells, and those that have been added.
pub fn Plan.earth_moved(self) -> (Int, Int) {
  rises = @changed_cells().map(cell => Int(@ground[cell]) - @baseline.ground[cell])
  (rises.sum(rise => max(-rise, 0)), rises.sum(rise => max(rise, 0)))
}

// How many culverts have been added to the baseline's, and how many of those have been removed.
pub fn Plan.culverts_changed(self) -> (Int, Int) {
  (before, after) = (@baseline.culverts.list, @culverts.list)
  (after.count(culvert => not before.has(culvert)), before.count(culvert => not after.has(culvert)))
}

pub fn Plan.set_height(edit self, cell: Cell, height: Height) {
  require 0 <= cell < @ground.size

  // Earthworks touch one cell, and never the baseline that they're compared with.
  claim @ground == (old @ground).with_item_at(cell, height)
  claim identical(@baseline, old @baseline)

  @ground[cell] = height
}

pub fn Plan.restore_baseline(edit self) {
  @ground = @baseline.ground
  @culverts = @baseline.culverts
}

// Later earthworks are then compared with the ground and the culverts as they are now.
pub fn Plan.keep_as_baseline(edit self) { @baseline = @terrain() }

pub fn Plan.toggle_outlet(edit self, cell: Cell) {
  @baseline.is_outlet[cell] = not @baseline.is_outlet[cell]
}

pub fn Plan.toggle_corners(edit self) {
  @baseline.grid.joins_corners = not @baseline.grid.joins_corners
}

pub fn Plan.open_lowest_edge_cell(edit self) {
  lowest = @edge().min_by(cell => @ground[cell]) else panic("every grid has an edge")
  @baseline.is_outlet[lowest] = true
}

pub fn Plan.open_whole_edge(edit self) {
  for cell in @edge() { @baseline.is_outlet[cell] = true }
}

fn Plan.edge(self) -> List<Cell> {
  @baseline.cells().filter(cell => @baseline.grid.is_on_edge(cell))
}
