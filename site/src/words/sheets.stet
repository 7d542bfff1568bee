// The results as CSV files.
import ../rules/flood { Flood }
import ../rules/flows
import ../rules/grid { Cell, Grid }
import ../rules/puddles { PuddleDepth, shown_listing }
import ../rules/study { Study }
import ../rules/ties { tied_with }
import ./units { Scale }

pub table Sheet | label: Str {
  ponds         | "Ponds"
  culverts      | "Culverts"
  levels        | "Filled levels"
  depths        | "Water depths"
  outlets       | "Each cell's outlet"
  ground        | "Ground, with earthworks"
}

pub table Separators | between_cells: Str | decimal_mark: Str {
  english            | ","                | "."
  dutch              | ";"                | ","
}

pub fn Sheet.write(
  self,
  study: Study,
  scale: Scale,
  separators: Separators,
  puddle_depth: PuddleDepth,
) -> Text {
  flood = study.after.flood
  shape = flood.terrain.grid
  rows = match self {
    :ponds => pond_rows(study, scale, separators, puddle_depth)
    :culverts => culvert_rows(flood, scale, separators)
    :levels => grid_rows(shape, cell => separators.meters(flood.drains[cell].level))
    :depths => grid_rows(shape, cell => separators.meters(flood.depth(cell)))
    :outlets => grid_rows(shape, cell => shape.name_of(flood.drains[cell].outlet))
    :ground => grid_rows(shape, cell => separators.meters(flood.terrain.ground[cell]))
  }

  rows.map(row => separators.line(row)).join("")
}

fn Separators.number(self, value: F64, places: Int) -> Text {
  value.to_fixed(places).replace(".", @decimal_mark)
}

fn Separators.meters(self, centimeters: Int) -> Text { @number(F64(centimeters) / 100.0, 2) }

// With no semicolon on its line, a lone 0,50 would be pasted back as two cells.
fn Separators.line(self, cells: [Text]) -> Text {
  ending = if self == :dutch and cells.size == 1 { @between_cells } else { "" }
  "{cells.join(@between_cells)}{ending}\n"
}

fn grid_rows(shape: Grid, write_cell: fn(Cell) -> Text) -> List<List<Text>> {
  List.filled_by(
    shape.rows,
    row => List.filled_by(shape.columns, column => write_cell(row * shape.columns + column)),
  )
}

fn pond_rows(
  study: Study,
  scale: Scale,
  separators: Separators,
  puddle_depth: PuddleDepth,
) -> List<List<Text>> {
  flood = study.after.flood
  var rows: List<List<Text>> = [
    ["pond", "gap", "spill_level_m", "area_m2", "volume_m3", "tied_with"],
  ]
  for place in shown_listing(study, puddle_depth) {
    pond = study.after.ponds[place]
    rows.push([
      study.names[place],
      flood.terrain.grid.name_of(pond.gap),
      separators.meters(pond.level),
      separators.number(scale.square_meters(pond.cells.size), 2),
      separators.number(scale.cubic_meters(pond.volume), 4),
      tied_with(flood, pond.gap).map(cell => flood.terrain.grid.name_of(cell)).join(" "),
    ])
  }

  rows
}

fn culvert_rows(flood: Flood, scale: Scale, separators: Separators) -> List<List<Text>> {
  var rows: List<List<Text>> = [["from", "to", "drains_m2"]]
  for flow in flows.find(flood) {
    rows.push([
      flood.terrain.grid.name_of(flow.from),
      flood.terrain.grid.name_of(flow.to),
      separators.number(scale.square_meters(flow.area), 2),
    ])
  }

  rows
}
