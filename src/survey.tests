import ../tests/generators
import ../tests/plain
import ../tests/scenes { Scene }

test "no pixel is stronger than its cell's ceiling" (seed: u32) {
  scene = generators.any_scene(seed)
  survey = Survey(scene.picture(), each(16, 96))
  strengths = plain.measure(plain.smooth(scene.grid()))
  for (x, y) in strengths.pixels() {
    cell = y / cell_height * survey.cells_per_row + x / cell_width
    expect strengths.at(x, y) <= survey.ceilings[cell]
  }
}

test "a cell's exact peak is that of the plain version" (seed: u32) {
  scene = generators.any_scene(seed)
  strengths = plain.measure(plain.smooth(scene.grid()))
  for top in 0..scene.height by cell_height {
    for left in 0..scene.width by cell_width {
      cell = plain.Grid(cell_width, cell_height, (x, y) => strengths.at(left + x, top + y))
      expect peak_of_cell(scene.picture(), left, top) == cell.values.max()
    }
  }
}

test "a picture has a second trip exactly when a pixel is strong" {
  scene = Scene(130, 40, (_, _) => 128).with_disc(70, 20, 9, each(0..30)).with_noise(each(2, 6), 1)
  survey = Survey(scene.picture(), 96)
  expect survey.may_have_edges(scene.picture())
    == plain.measure(plain.smooth(scene.grid())).values
      .any(value => value >= survey.thresholds.strong)
}
