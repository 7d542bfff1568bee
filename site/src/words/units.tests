import ../rules/pasted_heights { read_meters }
import ../rules/terrain { Height }

test "a height that the page puts in a field can be read from it" (height: Height) {
  expect read_meters(bare_meters(height)) == height
}

test "only a height with its unit has a comma for thousands" {
  expect bare_meters(123_450) == "1234.50" and meters(123_450) == "1,234.50 m"
}

// Takes a figure such as "1,250.5 m³" apart.
fn number_and_unit(figure: Str) -> (F64, Text) {
  (number, some(unit)) = figure.cut(' ') else panic("it has no unit")
  (number.replace(",", "").to_float() else panic("it isn't a number"), unit)
}

type Decimeters = Int where 1 <= it <= 100_000
type CellCount = Int where 1 <= it <= 4096
type Depth = Int where 1 <= it <= 950_000

test "an area or a volume is written to within half a percent" (
  width: Decimeters,
  cells: CellCount,
  depth: Depth,
) {
  scale = Scale { cell_width: F64(width) / 10.0, grid_size: cells }
  square_meters = F64(cells * width * width) / 100.0
  (area, unit) = number_and_unit(scale.area(cells))
  expect unit == if square_meters < 100_000.0 { "m²" } else { "ha" }
  expect (area * (if unit == "ha" { 10_000.0 } else { 1.0 }) / square_meters - 1.0).abs() <= 0.005
  (volume, _) = number_and_unit(scale.volume(cells * depth))
  expect (volume / (square_meters * F64(depth) / 100.0) - 1.0).abs() <= 0.005
}

test "the largest polder's figures can be written" {
  vast = Scale { cell_width: 10_000.0, grid_size: 4096 }
  expect vast.area(4096) == "40,960,000 ha" and vast.width() == "10,000 m"
  expect vast.volume(4096 * 950_000) == "3,891,200,000,000,000 m³"
}

test "areas turn to hectares when the grid covers ten" {
  expect Scale { cell_width: 10.0, grid_size: 999 }.area(1) == "100 m²"
  expect Scale { cell_width: 10.0, grid_size: 1000 }.area(1) == "0.01 ha"
}
