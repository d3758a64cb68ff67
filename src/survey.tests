import ../tests/plain
import ../tests/scenes

test "no pixel is stronger than its cell's ceiling" (seed: u32) {
  scene = scenes.any_scene(seed)
  survey = Survey(scene.picture(), each(16, 96))
  strengths = plain.measure(plain.smooth(scene.grid()))
  for (x, y) in strengths.pixels() {
    cell = y / cell_height * survey.cells_per_row + x / cell_width
    expect strengths.at(x, y) <= survey.ceilings[cell]
  }
}
