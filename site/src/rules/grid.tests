const three_by_two = Grid { columns: 3, rows: 2 }

test "neighbors don't wrap round the edge" {
  expect three_by_two.neighbors(2).sorted() == [1, 4, 5]
  expect three_by_two.neighbors(3).sorted() == [0, 1, 4]
  expect Grid { columns: 1, rows: 1 }.neighbors(0).is_empty()
}

test "corners can be closed" {
  expect Grid { ..three_by_two, joins_corners: false }.neighbors(1).sorted() == [0, 2, 4]
}

test "cells are named as in a spreadsheet" {
  grid = Grid { columns: 64, rows: 64 }
  expect [0, 25, 26, 52, 64, 4095].map(cell => grid.name_of(cell))
    == ["A1", "Z1", "AA1", "BA1", "A2", "BL64"]
}
