import ../tests/plain
import ../tests/scenes

test "the speckle is that of the plain version, however the picture is divided" (seed: u32) {
  scene = scenes.any_scene(seed)
  expect bands.of_size(each(1, 3, 96), scene.height).sum(band => speckle(scene.picture(), band))
    == plain.speck_heights(scene.grid()).sum()
}
