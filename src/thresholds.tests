import ./survey { Survey }
import ../tests/generators
import ../tests/plain
import ../tests/samples
import ../tests/scenes { Scene }

fn thresholds_of(scene: Scene) -> Thresholds { Survey(scene.picture(), each(16, 96)).thresholds }

fn step(contrast: Int) -> Scene {
  Scene(40, 8, (x, _) => if x < 20 { 0 } else { contrast })
}

test "the thresholds follow the picture's contrast" {
  faint = thresholds_of(step(20))
  bold = thresholds_of(step(200))
  expect bold.strong / 10 == faint.strong and bold.weak / 10 == faint.weak
}

test "noise raises the strong threshold to about five deviations above gentle shading" {
  sigma = each(3, 12)
  chosen = thresholds_of(Scene(64, 64, (_, _) => 128).with_noise(sigma, 1))
  expect 80 * sigma < chosen.strong - max_gentle_strength < 100 * sigma
}

test lower_quartile {
  [0, 0] => 0
  [2, 5] => 0
  [2, 6] => 16
}

test otsu_split {
  [0, 9, 0]                => 0
  [5, 0, 0, 0, 5]          => 32
  [4, 4, 0, 0, 0, 0, 1, 1] => 56
}

test "the thresholds match the plain version" (seed: u32) {
  scene = generators.any_scene(seed)
  (weak, strong) = plain.choose_thresholds(scene.grid(), plain.measure(plain.smooth(scene.grid())))
  expect thresholds_of(scene) == Thresholds { weak, strong }
}

test "the thresholds match the plain version where there's bold texture" (seed: u32, percent: u8) {
  scene =
    generators.any_texture_over(generators.any_scene(seed), percent % 100, seed, (_, _) => false)
  (weak, strong) = plain.choose_thresholds(scene.grid(), plain.measure(plain.smooth(scene.grid())))
  expect thresholds_of(scene) == Thresholds { weak, strong }
}

test "the thresholds match the plain version where specks set the margin, or have no room" {
  (width, height) = each((70, 40), (70, 41), (2, 40), (70, 2), (3, 40), (70, 3))
  scene = samples.pattern(width, height, 40, 4.0, true, 40).with_noise(each(1, 2), 1)
  (weak, strong) = plain.choose_thresholds(scene.grid(), plain.measure(plain.smooth(scene.grid())))
  expect thresholds_of(scene) == Thresholds { weak, strong }
}
