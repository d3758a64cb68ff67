import ../tests/plain
import ../tests/scenes { Scene }

fn smoothed_row(scene: Scene, y: Int) -> List<Int> {
  var smoother = Smoother(scene.width), out = List.filled(scene.width + 2, Level(0))
  smoother.smooth_row(scene.picture(), y, edit out)
  out.map(level => Int(level))
}

test "a dot spreads into the binomial kernel" {
  dot = Scene(7, 7, (x, y) => if x == 3 and y == 3 { 16 } else { 0 })
  expect smoothed_row(dot, 1) == [0, 0, 1, 4, 6, 4, 1, 0, 0]
  expect smoothed_row(dot, 3) == [0, 0, 6, 24, 36, 24, 6, 0, 0]
}

test "white stays white, right up to the border" {
  expect smoothed_row(Scene(40, 2, (_, _) => 255), 0).all(level => level == 16 * 255)
}

test "smoothing matches the plain version" (seed: u32) {
  scene = scenes.any_scene(seed)
  expected = plain.smooth(scene.grid())
  for y in 0..scene.height {
    expect smoothed_row(scene, y) == List.filled_by(scene.width + 2, i => expected.at(i - 1, y))
  }
}
