// Pictures in which slanted edges take up so much of the room that they could pass for noise.

import outlines
import ./scenes { Scene }

test "a black and white checkerboard is outlined when it stands on a corner" {
  board = Scene(64, 64, (x, y) => ((x + y) / 7 + (x - y + 64) / 7) % 2 * 255)
  expect outlines.find(board.picture()).chains.size > 0
}

test "black and white bars are found on a diagonal" {
  bars = Scene(60, 60, (x, y) => (x + y) / 5 % 2 * 200).with_noise(each(0, 2), 1)
  expect outlines.find(bars.picture()).chains.size == 23
}

test "a bold step is found across a tiny picture" {
  step = Scene(5, 5, (x, y) => if 6 * x + 5 * y < 20 { 220 } else { 20 })
  expect outlines.find(step.picture()).chains.size == 1
}
