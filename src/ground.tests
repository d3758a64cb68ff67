import ../tests/generators
import ../tests/plain
import ../tests/scenes { Scene }

fn is_mostly_ground(scene: Scene) -> Bool {
  fills_most(scene.picture(), bands.of_size(each(1, 3, 96), scene.height), may_be_flat: true)
}

test "the ground has to fill over half, wherever the texture is" {
  columns = each(60, 61)
  scene = Scene(120, 10, (x, y) => {
    is_ground = x < 8 or (x % 2 == 0 and x / 2 + 4 < columns)
    if is_ground { 128 } else { y % 2 * 255 }
  })

  expect is_mostly_ground(scene) == (columns == 61)
}

test "whether the ground fills most of a picture matches the plain version" (
  seed: u32,
  percent: u8,
) {
  scene =
    generators.any_texture_over(generators.any_scene(seed), percent % 100, seed, (_, _) => false)
  expect is_mostly_ground(scene) == plain.is_mostly_ground(scene.grid())
}
