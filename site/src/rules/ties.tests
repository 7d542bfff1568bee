import ./sketches { flooded, strip }

test "a gap is tied with the cells as high as it is, past any pond and as far as the outlet" {
  expect tied_with(flooded(strip([0, 50, 50, 10], [0])), 2) == [1]
  expect tied_with(flooded(strip([50, 50, 20, 50, 10], [0])), 3) == [1, 0]
}

test "ground that's just as high doesn't tie a gap unless its arrows lead there" {
  expect tied_with(flooded(strip([0, 50, 20, 50, 10], [0])), 1) == []
  expect tied_with(flooded(strip([0, 49, 50, 10], [0])), 2) == []
  expect tied_with(flooded(strip([50, 10], [0])), 0) == []
}
