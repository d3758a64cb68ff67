// Pictures in which slanted edges take up so much of the room that they could pass for noise.

import outlines
import ./compare
import ./samples
import ./scenes { Scene }

// Expects an outline near each change in `clean`, away from the border. The blur rounds corners, so
// it may be two pixels off.
fn expect_outlined(clean: Scene, scene: Scene) {
  points = outlines.find(scene.picture()).chains.flat_map(chain => compare.pixels(chain.points))
  near =
    Set.of(points.flat_map(((x, y)) => List.filled_by(25, i => (x + i % 5 - 2, y + i / 5 - 2))))
  for y in 4..clean.height - 4 {
    for x in 4..clean.width - 4 {
      is_even = clean.at(x + 1, y) == clean.at(x, y) and clean.at(x, y + 1) == clean.at(x, y)
      expect is_even or near.has((x, y))
    }
  }
}

test "a black and white checkerboard is outlined when it stands on a corner" {
  board = Scene(64, 64, (x, y) => ((x + y) / 7 + (x - y + 64) / 7) % 2 * 255)
  expect_outlined(board, board)
}

test "black and white bars are found on a diagonal" {
  bars = Scene(60, 60, (x, y) => (x + y) / 5 % 2 * 200).with_noise(each(0, 2), 1)
  expect outlines.find(bars.picture()).chains.size == 23
}

test "clean bars and checks are outlined at any angle" (
  degrees: u8,
  size: u8,
  rise: u8,
  is_checked: Bool,
) {
  side = 4.0 + F64(size) / 64.0
  pattern = samples.pattern(40, 40, degrees, side, is_checked, max(Int(rise), 8))
  expect_outlined(pattern, pattern)
}

test "fine checks keep the stubs of their sides, which could pass for hairs" {
  pattern = samples.pattern(40, 40, 188, 4.0 + 75.0 / 64.0, true, 8)
  expect_outlined(pattern, pattern)
}

// Noise can by rare chance hide an edge, so the seeds are fixed.
test "bold bars and checks are outlined at any angle, with a camera's noise" {
  (degrees, side) = (15 * each(0..6), each(4.0, 5.0, 6.0))
  pattern = samples.pattern(40, 40, degrees, side, each(false, true), 160)
  expect_outlined(pattern, pattern.with_noise(2, degrees))
}
