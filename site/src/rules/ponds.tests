import ./sketches { Sketch, flooded, strip }

test "a pond has its gap, its level and its volume" {
  expect find(flooded(strip([0, 30, 10, 20, 50, -10, 60], [0]))) == [
    Pond { gap: 1, level: 30, cells: [2, 3], volume: 30 },
    Pond { gap: 4, level: 50, cells: [5], volume: 60 },
  ]
}

test "a slope and level ground hold no water" {
  expect find(flooded(strip([0, 10, 10, 20], [0]))).is_empty()
}

test "a ridge that just reaches the surface holds a pond of its own" {
  expect find(flooded(strip([0, 30, 10, 30, 20], [0]))).map(pond => pond.gap) == [1, 3]
}

test "a pond fills in the steps straight after its gap" (sketch: Sketch) {
  flood = flooded(sketch.terrain())
  for pond in find(flood) {
    first = flood.step_of(pond.gap)
    expect flood.order[first..first + pond.cells.size] == pond.cells
    expect flood.drains[pond.cells[0]].next == pond.gap
  }
}
