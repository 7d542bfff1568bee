import ./sketches { culverts_of }

const five_by_five = Grid { columns: 5, rows: 5 }

test "ends that are one cell or that touch are refused, with or without diagonal flow" {
  grid = Grid { ..five_by_five, joins_corners: each(true, false) }
  var culverts = Culverts()
  expect culverts.add(grid, 12, 12) fails Refusal.same_cell
  for other in [6, 7, 8, 11, 13, 16, 17, 18] {
    expect culverts.add(grid, 12, other) fails Refusal.touching
  }

  expect culverts.list.is_empty()

  // The end of one row doesn't touch the start of the next.
  expect culverts.add(grid, 4, 5) succeeds
}

test "far ends come in reading order, and a pair is only there once" {
  var culverts = culverts_of(five_by_five, [(12, 24), (10, 12), (12, 14), (12, 2), (24, 12)])
  expect culverts.far_ends(12) == [2, 10, 14, 24] and culverts.far_ends(24) == [12]
  culverts.remove(14, 12)
  expect culverts.far_ends(12) == [2, 10, 24] and culverts.far_ends(14) == []
}

test "a 201st culvert is refused, but one that's already there is still only skipped" {
  grid = Grid { columns: 64, rows: 64 }
  var culverts = culverts_of(grid, List.filled_by(200, place => (0, 200 + place)))
  expect culverts.add(grid, 0, 400) fails Refusal.too_many
  expect culverts.add(grid, 399, 0) succeeds
  expect culverts.list.size == 200
}
