const small = Grid { columns: 3, rows: 2 }

expect squares(small, [1, 5]) == "M20 0h20v20h-20zM40 20h20v20h-20z"

test "an outline leaves out the side that two of its cells share" {
  expect outline(small, [4, 5]) == "M20 20h20M20 20v20M40 20h20M60 20v20M20 40h20M40 40h20"
}

test "an arrow's barbs trail back from its tip" {
  expect arrow(small, 0, 1, 0, 14) == "M10 10L24 10l-3 2M24 10l-3 -2"
  expect arrow(small, 4, 0, 0, 14) == "M30 30L16 16l3.5 0.7M16 16l0.7 3.5"
}
