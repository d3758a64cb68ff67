import ../tests/plain
import ../tests/scenes { Scene }

fn noise_margin(scene: Scene) -> Int {
  parts = bands.of_size(each(1, 3, 100), scene.height).map(band => margins(scene.picture(), band))
  median(parts.map(part => part[..]))
}

test "one pixel that's a level off counts as shading, wherever it is" {
  (width, height) = each((1, 3), (3, 1), (70, 3))
  (odd, offset) = (each(0..width * height), each(-2, -1, 1, 2))
  speck = Scene(width, height, (x, y) => if y * width + x == odd { 128 + offset } else { 128 })
  expect bands.of_size(each(1, 3), height).any(band => has_shading(speck.picture(), band))
    == (offset.abs() == 1)
}

test "a patch of dithering isn't taken for noise" {
  patched = Scene(30, 30, (x, y) => if y < 10 { (x + y) % 2 * 255 } else { 128 })
  expect noise_margin(patched) == 0
}

test "the roughest picture doesn't overflow a run's total" {
  expect noise_margin(Scene(200, 4, (x, y) => (x + y) % 2 * 255)) == 56 * 510
}

test "the speckle is that of the plain version, however the picture is divided" (seed: u32) {
  scene = scenes.any_scene(seed)
  expect bands.of_size(each(1, 3, 96), scene.height).sum(band => speckle(scene.picture(), band))
    == plain.speck_heights(scene.grid()).sum()
}

test "the median is the lower of the middle two" (first: List<u16>, second: List<u16>) {
  all = (first.repeat(9) + second).sorted()
  expect median([first.repeat(9), second]) == Int(all.get((all.size - 1) / 2) else 0)
}
