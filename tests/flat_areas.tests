// Pictures that are mostly flat, as when a backlight is burnt out. Noise can by rare chance look
// like an edge, so the tests that add it have fixed seeds.

import outlines { Thresholds }
import random
import ./options { find_bridged_or_not }
import ./rims { loops_around }
import ./scenes { Scene }

test "a bold disc is found beside a patch of black and white texture" {
  var rng = random.new(1)
  ground = Scene(320, 240, (x, y) => if x < 128 and y < 100 { 255 * rng.below(2) } else { 255 })
  found = find_bridged_or_not(ground.with_disc(240, 160, 30, -255))
  expect loops_around(found.chains, 240, 160, 30, tolerance: 2.0) == 1
}

test "a faint disc on a clean ground is one loop" {
  found = find_bridged_or_not(Scene(320, 240, (_, _) => 100).with_disc(160, 120, 30, 8))
  expect found.chains.size == 1 and loops_around(found.chains, 160, 120, 30, tolerance: 2.0) == 1
  expect found.thresholds == Thresholds { weak: 62, strong: 124 }
}

test "each black dot on a clean ground is a loop" {
  found = find_bridged_or_not(Scene(320, 240, (x, y) => if x % 40 == 20 and y % 40 == 21 {
    0
  } else {
    255
  }))

  expect found.chains.size == 48 and found.chains.all(chain => chain.is_closed)
  expect found.thresholds == Thresholds { weak: 311, strong: 622 }
}

// Bolder texture has outlines of its own, which hide a faint part as any bold shape does.
test "texture on a flat ground hides no more than noise of deviation 10" {
  texture = Scene(60, 60, (_, _) => 128).with_even_noise(each(2, 10, 20, 40, 80), 1)
  ground = Scene(320, 240, (x, y) => if x < 60 and y < 60 { texture.at(x, y) } else { 128 })
  found = outlines.find(ground.with_disc(200, 140, 60, 30).picture())
  expect loops_around(found.chains, 200, 140, 60, tolerance: 2.0) == 1
}

test "clean dots and hairlines don't hide a faint disc" {
  (kind, contrast, angle) = (each(0..3), each(4, 12, 20), F64(each(0, 20, 43, 45)).to_radians())
  marked = Scene(160, 120, (x, y) => {
    off_line = ((F64(y) * angle.cos() - F64(x) * angle.sin() + 300.0) % 12.0 - 6.0).abs()
    cover = match kind {
      0 => F64(Int(x % 6 == 0 and y % 6 == 1))
      1 => F64(Int(off_line < 0.4))
      else => max(1.0 - off_line, 0.0)
    }

    100 + (if x < 60 { (cover * F64(contrast)).round().to_int_clamped(0, 255) } else { 0 })
  })

  found = outlines.find(marked.with_disc(110, 60, 30, 10).picture())
  expect loops_around(found.chains, 110, 60, 30, tolerance: 2.0) == 1
}

test "texture in a frame with no flat area hides no more than noise of deviation 10" {
  texture = Scene(100, 120, (_, _) => 128).with_noise(10, 1)
  ground = Scene(320, 120, (x, y) => if x < 100 { texture.at(x, y) } else { 128 })
  found = outlines.find(ground.with_noise(1, 2).with_disc(220, 60, 40, 30).picture())
  expect loops_around(found.chains, 220, 60, 40, tolerance: 2.0) == 1
}
