import ../tests/generators
import ../tests/plain
import ../tests/scenes { Scene }

// Returns row `y`, with one more level at each end, from a tile that has the rows around it too.
fn smoothed_row(scene: Scene, y: Int, margin: Int = 0) -> List<Int> {
  var tile = Tile(2 * margin + 1), row = List<Int>()
  for left in 0..scene.width by tile_width {
    tile.smooth(scene.picture(), left, Band { top: y - margin, bottom: y + margin + 1 })
    levels = tile.levels()
      .chunk(margin, pitch)[level_margin - 1..][..min(tile_width, scene.width - left) + 2]

    // Two tiles overlap, and have to agree there.
    expect levels.map(level => Int(level)).starts_with(row.split_off(left))
    row.append(levels.map(level => Int(level)))
  }

  row
}

test "a dot spreads into the binomial kernel" {
  dot = Scene(7, 7, (x, y) => if x == 3 and y == 3 { 16 } else { 0 })
  expect smoothed_row(dot, 1) == [0, 0, 1, 4, 6, 4, 1, 0, 0]
  expect smoothed_row(dot, 3) == [0, 0, 6, 24, 36, 24, 6, 0, 0]
}

test "white stays white, right up to the border" {
  expect smoothed_row(Scene(40, 2, (_, _) => 255), 0).all(level => level == 16 * 255)
}

test "smoothing matches the plain version" (seed: u32) {
  scene = generators.any_scene(seed)
  expected = plain.smooth(scene.grid())
  for y in -1..=scene.height {
    expect smoothed_row(scene, y, 1 + seed % 2)
      == List.filled_by(scene.width + 2, i => expected.at(i - 1, y))
  }
}
