// How heights, areas and volumes are written.
import ../rules/terrain { CellWidth }

// Writes a whole number of small units with a decimal point, so that 125 at two places is 1.25.
fn decimal(units: Int, places: Int) -> Text {
  scale = 10.pow(places)
  sign = if units < 0 { "−" } else { "" }
  whole = "{sign}{(units.abs() / scale).with_commas()}"
  if places == 0 { whole } else { "{whole}.{(units.abs() % scale).zero_pad(places)}" }
}

fn small_units(value: F64, places: Int) -> Int {
  (value * F64(10.pow(places))).round().to_int() else panic("the figure is too large")
}

// How many of the first `most` decimals are left without the zeros at their end.
fn places_needed(value: F64, most: Int) -> Int {
  if most > 0 and small_units(value, most) % 10 == 0 {
    places_needed(value, most - 1)
  } else {
    most
  }
}

fn fixed(value: F64, places: Int) -> Text { decimal(small_units(value, places), places) }

fn rounded(value: F64, most_places: Int) -> Text { fixed(value, places_needed(value, most_places)) }

// Keeps three digits of a small amount, so that a puddle is never written as 0.
fn amount(value: F64) -> Text {
  rounded(value, [100.0, 10.0, 1.0, 0.1].count(limit => value.abs() < limit))
}

// This also fills a field, where a comma would be read back as a decimal one.
pub fn bare_meters(centimeters: Int) -> Text { decimal(centimeters, 2).replace(",", "") }

pub fn meters(centimeters: Int) -> Text { "{decimal(centimeters, 2)} m" }

// Turns counts of cells into real sizes. All of a grid's areas are in the same unit.
pub data Scale { cell_width: CellWidth, grid_size: Int }

pub fn Scale.square_meters(self, cells: Int) -> F64 { F64(cells) * @cell_width * @cell_width }

// `depths` is a sum of cells' depths, in centimeters.
pub fn Scale.cubic_meters(self, depths: Int) -> F64 { @square_meters(depths) / 100.0 }

pub fn Scale.width(self) -> Text { "{rounded(@cell_width, 3)} m" }

table AreaUnit | symbol: Str | square_meters: F64 | most_places: Int {
  square_meter | "m²"        | 1.0                | 2
  hectare      | "ha"        | 10_000.0           | 4
}

fn Scale.area_unit(self) -> AreaUnit {
  if @square_meters(@grid_size) < 100_000.0 { :square_meter } else { :hectare }
}

// The decimals that a table gives each of these areas, so that their points line up.
pub fn Scale.places_for(self, areas: [Int]) -> Int {
  unit = @area_unit()
  areas
      .map(cells => places_needed(@square_meters(cells) / unit.square_meters, unit.most_places))
      .max()
    else 0
}

pub fn Scale.area_to_places(self, cells: Int, places: Int) -> Text {
  unit = @area_unit()
  "{fixed(@square_meters(cells) / unit.square_meters, places)} {unit.symbol}"
}

pub fn Scale.area(self, cells: Int) -> Text { @area_to_places(cells, @places_for([cells])) }

pub fn Scale.volume(self, depths: Int) -> Text { "{amount(@cubic_meters(depths))} m³" }

expect [-5, 0, 125, -100].map(meters) == ["−0.05 m", "0.00 m", "1.25 m", "−1.00 m"]

test "sizes follow the width of a cell" {
  wide = Scale { cell_width: 25.0, grid_size: 400 }
  expect wide.area(3) == "0.1875 ha" and wide.area(400) == "25 ha"
  expect wide.volume(1000) == "6,250 m³" and wide.volume(-1) == "−6.25 m³"
  fine = Scale { cell_width: 0.1, grid_size: 400 }
  expect fine.area(3) == "0.03 m²" and fine.volume(1) == "0.0001 m³" and fine.volume(0) == "0 m³"
}
