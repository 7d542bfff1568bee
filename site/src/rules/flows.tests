import ./sketches { Sketch, flooded, strip, with_culverts }

test "a culvert drains the land behind others too, and equal areas go by From and then To" {
  pairs = [(0, 2), (2, 4), (0, 6), (6, 8), (4, 8), (1, 7), (1, 5)]
  flood = flooded(with_culverts(strip([0, 90, 10, 90, 20, 90, 10, 90, 20], [0]), pairs))
  expect find(flood).map(flow => (flow.from, flow.to, flow.area))
    == [(6, 0, 4), (2, 0, 3), (4, 2, 1), (8, 6, 1), (1, 5, 0), (1, 7, 0), (4, 8, 0)]
}

// Follows every cell's route, and counts those that step from one cell to the other.
fn routes_through(flood: Flood, from: Cell, to: Cell) -> Int {
  flood.order.count(cell => {
    route = flood.route(cell)
    route.find(from) is some(place) and route.get(place + 1) == to
  })
}

test "each culvert is listed once, with the routes that go through it" (sketch: Sketch) {
  flood = flooded(sketch.terrain())
  found = find(flood)
  expect found.map(flow => (min(flow.from, flow.to), max(flow.from, flow.to))).sorted()
    == flood.terrain.culverts.list.map(culvert => (culvert.first, culvert.second))
  for flow in found {
    expect flow.area == routes_through(flood, flow.from, flow.to)
    expect routes_through(flood, flow.to, flow.from) == 0 and (flow.area > 0 or flow.from < flow.to)
  }
}
