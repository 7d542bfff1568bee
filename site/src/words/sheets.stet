// The results as CSV files.
import ../rules/grid { Cell, Grid }
import ../rules/study { Study }
import ./units { Scale }

pub table Sheet | label: Str {
  ponds         | "Ponds"
  levels        | "Filled levels"
  depths        | "Water depths"
  outlets       | "Each cell's outlet"
  ground        | "Ground, with earthworks"
}

pub fn Sheet.write(self, study: Study, scale: Scale) -> Text {
  flood = study.after.flood
  shape = flood.terrain.grid
  match self {
    :ponds => pond_lines(study, scale)
    :levels => grid_lines(shape, cell => in_meters(flood.drains[cell].level))
    :depths => grid_lines(shape, cell => in_meters(flood.depth(cell)))
    :outlets => grid_lines(shape, cell => shape.name_of(flood.drains[cell].outlet))
    :ground => grid_lines(shape, cell => in_meters(flood.terrain.ground[cell]))
  }
}

fn in_meters(centimeters: Int) -> Text { (F64(centimeters) / 100.0).to_fixed(2) }

fn grid_lines(shape: Grid, write_cell: fn(Cell) -> Text) -> Text {
  cells = List.filled_by(shape.size(), cell => write_cell(cell))
  cells.chunks(shape.columns).map(row => row.join(",") + "\n").join("")
}

fn pond_lines(study: Study, scale: Scale) -> Text {
  var text = "pond,gap,spill_level_m,area_m2,volume_m3\n"
  for place in study.listing {
    pond = study.after.ponds[place]
    gap = study.after.flood.terrain.grid.name_of(pond.gap)
    area = scale.square_meters(pond.cells.size).to_fixed(2)
    volume = scale.cubic_meters(pond.volume).to_fixed(4)
    text.add("{study.names[place]},{gap},{in_meters(pond.level)},{area},{volume}\n")
  }

  text
}
