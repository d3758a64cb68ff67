// Rule 7: a clean step of 8 gray levels or more is found, alone on an even ground.

import outlines { Chain, Point }
import ./compare
import ./options { find_bridged_or_not }
import ./scenes { Scene }

test "a clean step of 8 levels is found" {
  step = Scene(20, 9, (x, _) => if x < 10 { 100 } else { 108 })
  expect find_bridged_or_not(step).chains
    == [Chain { points: List.filled_by(9, y => Point { x: 9, y: i32(y) }) }]
}

test "a clean step of 8 levels or more is found, on the pixels before it" (shade: u8, rise: u8) {
  (dark, size) = (min(Int(shade), 247), each(3, 4, 7, 20))
  bright = min(dark + 8 + each(0, Int(rise)), 255)
  (before, after) = each((dark, bright), (bright, dark))
  is_turned = each(false, true)
  last = rise % (size - 2) + 1
  step = Scene(size, size, (x, y) => if (if is_turned { y } else { x }) <= last {
    before
  } else {
    after
  })

  expect outlines.find(step.picture()).chains.map(chain => compare.pixels(chain.points))
    == [List.filled_by(size, i => if is_turned { (i, last) } else { (last, i) })]
}

// The blur repeats the border, which halves the gradient there.
test "a step just inside the left or upper border is marked on the pixels after it" {
  (size, is_turned, (before, after)) = (each(3, 20), each(false, true), each((0, 8), (255, 0)))
  step =
    Scene(size, size, (x, y) => if (if is_turned { y } else { x }) == 0 { before } else { after })
  expect outlines.find(step.picture()).chains.map(chain => compare.pixels(chain.points))
    == [List.filled_by(size, i => if is_turned { (i, 1) } else { (1, i) })]
}

test "a step of 8 levels is found at any angle, though its soft border has steps of one" {
  angle = F64(5 * each(0..72)).to_radians()
  step = Scene(24, 24, (x, y) => {
    distance = (F64(x) - 11.4) * angle.cos() + (F64(y) - 11.7) * angle.sin()
    100 + (4.0 + 8.0 * distance).round().to_int_clamped(0, 8)
  })

  expect outlines.find(step.picture()).chains.size == 1
}

test "the faintest upright step that's found is 2 levels, or 8 if there's shading anywhere" {
  (contrast, is_shaded) = (each(1..=9), each(false, true))
  step =
    Scene(20, 9, (x, _) => if x < 10 { 100 } else { 100 + contrast + Int(is_shaded and x > 16) })
  expect outlines.find(step.picture()).chains.size
    == Int(contrast >= (if is_shaded { 8 } else { 2 }))
}

// Small pictures, in which a slanted step takes up so much of the room that it could pass for
// noise.

test "a bold step is found across a tiny picture" {
  step = Scene(5, 5, (x, y) => if 6 * x + 5 * y < 20 { 220 } else { 20 })
  expect outlines.find(step.picture()).chains.size == 1
}

test "every straight step is one chain in a small picture" {
  (width, height, contrast) = (each(3..=6), each(3..=6), each(8, 255))
  (across, down) = each((1, 0), (0, 1), (1, 1), (1, -1), (2, 1), (1, -2), (6, 5), (5, -6))
  (first, last) = (min(down, 0) * (height - 1), across * (width - 1) + max(down, 0) * (height - 1))
  for cut in first..last {
    step = Scene(width, height, (x, y) => if across * x + down * y <= cut { 0 } else { contrast })
    expect outlines.find(step.picture()).chains.size == 1
  }
}

// The border weakens such steps, so they might not survive thresholds that were raised for every
// picture.
test "a clean step of 8 levels is found in a tiny picture, and across a corner" {
  tiny = Scene(6, 6, (x, y) => if x + y < 5 { 100 } else { 108 })
  corner = Scene(20, 20, (x, y) => if x + y < 1 { 100 } else { 108 })
  expect outlines.find(tiny.picture()).chains.map(chain => compare.pixels(chain.points))
    == [[(4, 0), (3, 1), (3, 2), (2, 3), (1, 3), (0, 4)]]
  expect outlines.find(corner.picture()).chains.map(chain => compare.pixels(chain.points))
    == [[(1, 0), (0, 1)]]
}
