import ../tests/scenes { Scene }

test "one pixel that's a level off counts as shading, wherever it is" {
  (width, height) = each((1, 3), (3, 1), (70, 3))
  (odd, offset) = (each(0..width * height), each(-2, -1, 1, 2))
  speck = Scene(width, height, (x, y) => if y * width + x == odd { 128 + offset } else { 128 })
  expect bands.of_size(each(1, 3), height).any(band => has_step_of_one(speck.picture(), band))
    == (offset.abs() == 1)
}
