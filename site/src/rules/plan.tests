import json

import ./sketches { culverts_of, terrain_of }

fn basin() -> Plan {
  Plan("Basin", terrain_of(3, [9, 9, 9, 9, 0, 5, 9, 9, 9], []), 10.0)
}

fn outlets(plan: Plan) -> List<Cell> {
  plan.baseline.cells().filter(cell => plan.terrain().is_outlet[cell])
}

test "earthworks can be taken back or kept" {
  var plan = basin()
  plan.set_height(1, 2)
  expect plan.changed_cells() == [1] and plan.terrain().ground[1] == 2
  plan.restore_baseline()
  expect plan == basin()
  plan.set_height(1, 2)
  plan.keep_as_baseline()
  expect plan.changed_cells().is_empty() and plan.baseline.ground[1] == 2
}

test "culverts are earthworks, and can be taken back or kept" {
  var plan = basin()
  grid = copy plan.baseline.grid
  plan.culverts = culverts_of(grid, [(0, 2), (0, 8)])
  expect plan.has_earthworks() and plan.culverts_changed() == (2, 0)
  plan.keep_as_baseline()
  kept = copy plan
  expect not plan.has_earthworks() and plan.baseline.culverts.far_ends(0) == [2, 8]
  plan.culverts = culverts_of(grid, [(0, 2), (1, 7), (3, 5)])
  expect plan.culverts_changed() == (2, 1) and plan.terrain().culverts.far_ends(0) == [2]
  plan.restore_baseline()
  expect plan == kept
}

test "outlets can be put on the edge" {
  var plan = basin()
  plan.open_lowest_edge_cell()
  expect outlets(plan) == [5]
  plan.open_whole_edge()
  plan.toggle_outlet(0)
  expect outlets(plan) == [1, 2, 3, 5, 6, 7, 8]
}

test "a plan is saved under the names that earlier releases read" {
  var plan = Plan("Dam", terrain_of(3, [0, 50, 10], [0]), 10.0)
  plan.culverts = culverts_of(plan.baseline.grid, [(0, 2)])
  expect json.encode(plan)
    == `{"name":"Dam","cell_width":10,"survey":{"grid":{"columns":3,"rows":1,"joins_corners":true},`
      + `"ground":[0,50,10],"is_outlet":[true,false,false],"culverts":{"list":[]}},`
      + `"ground":[0,50,10],"culverts":{"list":[{"first":0,"second":2}]}}`
}
