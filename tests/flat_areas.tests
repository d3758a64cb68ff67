// Pictures that are mostly flat, as when a backlight is burnt out. Noise can by rare chance look
// like an edge, so the tests that add it have fixed seeds.

import outlines { Outlines, Thresholds }
import random
import ./scenes { Scene }

fn found_in(scene: Scene) -> Outlines {
  outlines.find(scene.picture(), bridge_gaps: each(false, true))
}

fn distance(x: Int, y: Int, cx: Int, cy: Int) -> F64 { F64(x - cx).hypot(F64(y - cy)) }

fn backlight(x: Int, y: Int) -> F64 { 300.0 - distance(x, y, 320, 240).powi(2) / 1250.0 }

// Counts the loops that are all within two pixels of a disc's rim.
fn loops_around(found: Outlines, cx: Int, cy: Int, radius: Int) -> Int {
  found.chains.count(chain => {
    chain.is_closed
      and chain.points.all(point => (distance(point.x, point.y, cx, cy) - F64(radius)).abs() <= 2.0)
  })
}

test "an empty backlight that's burnt out in the middle has no outlines" {
  expect found_in(scenes.photo(640, 480, each(4, 6), 1, backlight)).chains.size == 0
}

test "a faint part is all that's found on it, however bright the frame is" {
  frame = scenes.photo(640, 480, 4, 1, (x, y) => {
    if distance(x, y, 320, 240) <= 40.0 { 225.0 } else { backlight(x, y) }
  })

  darker = Scene(640, 480, (x, y) => frame.at(x, y) - 100)
  bridge_gaps = each(false, true)
  found = outlines.find(frame.picture(), bridge_gaps)
  expect found.chains.size == 1 and loops_around(found, 320, 240, 40) == 1
  expect outlines.find(darker.picture(), bridge_gaps) == found
}

test "a spotlight whose surroundings are crushed to black has no outlines" {
  spotlight = scenes.photo(640, 480, 6, 1, (x, y) => 100.0 - 0.7 * distance(x, y, 320, 240))
  expect found_in(spotlight).chains.size == 0
}

test "noise in a tenth of a flat gray picture has no outlines" {
  noisy = Scene(320, 24, (_, _) => 128).with_noise(8, 1)
  expect found_in(Scene(320, 240, (x, y) => if y < 24 { noisy.at(x, y) } else { 128 })).chains.size
    == 0
}

test "a bold disc is found beside a patch of black and white texture" {
  var rng = random.new(1)
  ground = Scene(320, 240, (x, y) => if x < 128 and y < 100 { 255 * rng.below(2) } else { 255 })
  expect loops_around(found_in(ground.with_disc(240, 160, 30, -255)), 240, 160, 30) == 1
}

test "a faint disc on a clean ground is one loop" {
  found = found_in(Scene(320, 240, (_, _) => 100).with_disc(160, 120, 30, 8))
  expect found.chains.size == 1 and loops_around(found, 160, 120, 30) == 1
  expect found.thresholds == Thresholds { weak: 62, strong: 124 }
}

test "each black dot on a clean ground is a loop" {
  found = found_in(Scene(320, 240, (x, y) => if x % 40 == 20 and y % 40 == 21 { 0 } else { 255 }))
  expect found.chains.size == 48 and found.chains.all(chain => chain.is_closed)
  expect found.thresholds == Thresholds { weak: 311, strong: 622 }
}
