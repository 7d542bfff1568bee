import ../rules/culverts { Culverts }
import ../rules/pasted_culverts
import ../rules/plan { Plan }
import ../rules/pasted_heights
import ../rules/sketches { Sketch, studied, terrain_of, with_culverts }
import ../rules/terrain { Height, Terrain }

// The baseline is level, so all of `ground` is earthworks.
fn check_pasting_back(columns: Int, ground: [Height], separators: Separators) {
  baseline = terrain_of(columns, List.filled(ground.size, Height(0)), [0])
  study = studied(Plan { ..Plan("Dug", baseline, 10.0), ground })
  text =
    Sheet.ground.write(study, Scale { cell_width: 10.0, grid_size: ground.size }, separators, :off)
  found = pasted_heights.read(text, :meters).terrain
  expect found.grid == baseline.grid and found.ground == ground
}

test "any ground pastes back as the same grid" (heights: [Height; 9], separators: Separators) {
  (columns, rows) = (each(1, 2, 3), each(1, 2, 3))
  check_pasting_back(columns, heights[..columns * rows], separators)
}

test "the longest and the largest grids paste back, with heights that look like other things" {
  (columns, rows) = each((1, 1), (1, 64), (64, 1), (64, 64))
  odd: [Height; 7] = [-9999, -999, 0, -1, 115_000, -50_000, 900_000]
  ground = List.filled_by(columns * rows, cell => odd[cell % odd.size])
  check_pasting_back(columns, ground, each(Separators.english, Separators.dutch))
}

fn check_culverts_paste_back(terrain: Terrain, separators: Separators) {
  scale = Scale { cell_width: 12.5, grid_size: terrain.size() }
  text = Sheet.culverts.write(studied(Plan("Piped", terrain, 12.5)), scale, separators, :off)
  expect pasted_culverts.read(text, terrain.grid, Culverts()).culverts == terrain.culverts
}

test "any culverts paste back as the same culverts" (sketch: Sketch, separators: Separators) {
  check_culverts_paste_back(sketch.terrain(), separators)
}

test "200 culverts paste back, from every column and row of the largest grid" {
  slope = terrain_of(64, List.filled_by(4096, cell => Height(cell)), [0])
  terrain = with_culverts(slope, List.filled_by(200, place => (place, 4095 - place * 19)))
  expect terrain.culverts.list.size == 200
  check_culverts_paste_back(terrain, each(Separators.english, Separators.dutch))
}
