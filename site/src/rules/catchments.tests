import ./sketches { flooded, strip }

test "a hollow counts toward the outlet that it spills to" {
  expect find(flooded(strip([0, 50, 10, 40, 20], [0, 4])))
    == [Catchment { outlet: 0, area: 2 }, Catchment { outlet: 4, area: 3 }]
}

test "level ground is shared between equal outlets" {
  expect find(flooded(strip([0, 0, 0, 0, 0, 0], [0, 5]))).map(found => found.area) == [3, 3]
}

test "an outlet that's too high drains only itself" {
  expect find(flooded(strip([0, 10, 20, 90], [0, 3]))).map(found => found.area) == [3, 1]
}
