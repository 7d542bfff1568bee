import ../rules/plan { Plan }
import ../rules/reading
import ../rules/sketches { studied, terrain_of }
import ../rules/terrain { Height }

// The survey is level, so all of `ground` is earthworks.
fn check_pasting_back(columns: Int, ground: [Height], separators: Separators) {
  survey = terrain_of(columns, List.filled(ground.size, Height(0)), [0])
  study = studied(Plan { ..Plan("Dug", survey, 10.0), ground })
  text = Sheet.ground.write(study, Scale { cell_width: 10.0, grid_size: ground.size }, separators)
  found = reading.read(text, :meters).terrain
  expect found.grid == survey.grid and found.ground == ground
}

test "any ground pastes back as the same grid" (heights: [Height; 9], separators: Separators) {
  (columns, rows) = (each(1, 2, 3), each(1, 2, 3))
  check_pasting_back(columns, heights[..columns * rows], separators)
}

test "the longest and the largest grids paste back, with heights that look like other things" {
  (columns, rows) = each((1, 1), (1, 64), (64, 1), (64, 64))
  odd: [Height; 7] = [-9999, -999, 0, -1, 115_000, -50_000, 900_000]
  ground = List.filled_by(columns * rows, cell => odd[cell % odd.size])
  check_pasting_back(columns, ground, each(Separators.english, Separators.dutch))
}
