import ../views/paths { middle_of, sides_round, strokes, traced_sides }

const small = Grid { columns: 3, rows: 2 }

expect squares(small, [1, 5]) == "M20 0h20v20h-20zM40 20h20v20h-20z"

test "an outline leaves out the side that two of its cells share" {
  expect outline(small, [4, 5]) == "M20 20h20M20 20v20M40 20h20M60 20v20M20 40h20M40 40h20"
}

test "an arrow's barbs trail back from its tip" {
  expect arrow(small, 0, 1, 0, 14) == "M10 10L24 10l-3 2M24 10l-3 -2"
  expect arrow(small, 4, 0, 0, 14) == "M30 30L16 16l3.5 0.7M16 16l0.7 3.5"
}

test "an outline goes all the way round a grid that's wide or tall" {
  grid = each(Grid { columns: 4, rows: 1 }, Grid { columns: 1, rows: 4 })
  expect traced_sides(outline(grid, [0, 1, 2, 3])) == sides_round(grid, [0, 1, 2, 3])
}

test "an arrow in any direction lies on the line to its neighbor, with a barb on each side" {
  grid = Grid { columns: 3, rows: 3 }
  (x, y) = middle_of(grid, 4)
  for neighbor in grid.neighbors(4) {
    (across, down) = (neighbor % 3 - 1, neighbor / 3 - 1)
    [[tail, tip, left], [_, right]] = strokes(arrow(grid, 4, neighbor, -4, 6)) else never
    expect tail == (x - 4 * across, y - 4 * down) and tip == (x + 6 * across, y + 6 * down)
    ahead = [left, right].map(barb => (barb.0 - tip.0) * across + (barb.1 - tip.1) * down)
    aside = [left, right].map(barb => (barb.0 - tip.0) * down - (barb.1 - tip.1) * across)
    expect ahead[0] < 0 and ahead[0] == ahead[1] and aside[0] != 0 and aside[0] == -aside[1]
  }
}
