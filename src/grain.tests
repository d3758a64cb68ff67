import ../tests/generators
import ../tests/plain

test "the speckle is that of the plain version, however the picture is divided" (seed: u32) {
  scene = generators.any_scene(seed)
  expect bands.of_size(each(1, 3, 96), scene.height).sum(band => speckle(scene.picture(), band))
    == plain.speck_heights(scene.grid()).sum()
}
