// Pictures that are mostly flat, as when a backlight is burnt out. Noise can by rare chance look
// like an edge, so the tests that add it have fixed seeds.

import outlines { Thresholds }
import random
import ./options { find_bridged_or_not }
import ./rims { loops_around }
import ./samples
import ./scenes { Scene, distance }

test "an empty backlight that's burnt out in the middle has no outlines" {
  expect find_bridged_or_not(scenes.photo(640, 480, each(4, 6), 1, samples.backlight)).chains.size
    == 0
}

test "a faint part is all that's found on a burnt-out backlight, however bright the frame is" {
  frame = scenes.photo(640, 480, 4, 1, (x, y) => {
    if distance(x, y, 320, 240) <= 40.0 { 225.0 } else { samples.backlight(x, y) }
  })

  darker = Scene(640, 480, (x, y) => frame.at(x, y) - 100)
  bridge_gaps = each(false, true)
  found = outlines.find(frame.picture(), bridge_gaps)
  expect found.chains.size == 1 and loops_around(found.chains, 320, 240, 40, tolerance: 2.0) == 1
  expect outlines.find(darker.picture(), bridge_gaps) == found
}

test "a spotlight whose surroundings are crushed to black has no outlines" {
  spotlight = scenes.photo(640, 480, 6, 1, (x, y) => 100.0 - 0.7 * distance(x, y, 320, 240))
  expect find_bridged_or_not(spotlight).chains.size == 0
}

test "noise in a tenth of a flat gray picture has no outlines" {
  noisy = Scene(320, 24, (_, _) => 128).with_noise(8, 1)
  expect find_bridged_or_not(Scene(320, 240, (x, y) => if y < 24 {
    noisy.at(x, y)
  } else {
    128
  })).chains.size == 0
}

test "a bold disc is found beside a patch of black and white texture" {
  var rng = random.new(1)
  ground = Scene(320, 240, (x, y) => if x < 128 and y < 100 { 255 * rng.below(2) } else { 255 })
  found = find_bridged_or_not(ground.with_disc(240, 160, 30, -255))
  expect loops_around(found.chains, 240, 160, 30, tolerance: 2.0) == 1
}

test "a faint disc on a clean ground is one loop" {
  found = find_bridged_or_not(Scene(320, 240, (_, _) => 100).with_disc(160, 120, 30, 8))
  expect found.chains.size == 1 and loops_around(found.chains, 160, 120, 30, tolerance: 2.0) == 1
  expect found.thresholds == Thresholds { weak: 62, strong: 124 }
}

test "each black dot on a clean ground is a loop" {
  found = find_bridged_or_not(Scene(320, 240, (x, y) => if x % 40 == 20 and y % 40 == 21 {
    0
  } else {
    255
  }))

  expect found.chains.size == 48 and found.chains.all(chain => chain.is_closed)
  expect found.thresholds == Thresholds { weak: 311, strong: 622 }
}

// The rest try pictures of each of those kinds.

type Layout = top | bottom | left | right | rim | middle | corners | columns

// Whether a pixel of a 320 by 240 picture is in a region that has about `percent` of them.
fn Layout.has(self, x: Int, y: Int, percent: Int) -> Bool {
  (across, down) = ((2 * x - 319).abs(), (2 * y - 239).abs())
  match self {
    :top => 100 * y < 240 * percent
    :bottom => 100 * (239 - y) < 240 * percent
    :left => 100 * x < 320 * percent
    :right => 100 * (319 - x) < 320 * percent
    :rim => 100 * max(3 * across, 4 * down).pow(2) > 960 * 960 * (100 - percent)
    :middle => 100 * max(3 * across, 4 * down).pow(2) < 960 * 960 * percent
    :corners => 100 * max(960 - 3 * across, 960 - 4 * down).pow(2) < 960 * 960 * percent
    :columns => 100 * (x % 64) < 64 * percent
  }
}

test "noise has no outlines, wherever the flat area is and however large" {
  (layout, percent, sigma) = (each(Layout.all), each(10, 45, 80), each(3, 8))
  shade = 30 + 25 * Int(layout)
  noisy = Scene(320, 240, (_, _) => shade).with_noise(sigma, percent + Int(layout))
  frame = Scene(320, 240, (x, y) => if layout.has(x, y, percent) { noisy.at(x, y) } else { shade })
  expect outlines.find(frame.picture()).chains.size == 0
}

// The light comes within the range of a byte by at most `depth`. Where that's little, even the
// noise that's left is mostly clipped.
test "noise has no outlines, however far a frame is burnt out or blacked out" {
  (depth, spread, sigma) = (each(-4, 4, 15, 40), each(400.0, 1000.0), each(4, 8))
  is_burnt = each(false, true)
  frame = scenes.photo(320, 240, sigma, depth + 4, (x, y) => {
    reach = distance(x, y, 160, 120).powi(2) / spread
    if is_burnt { 255.0 - F64(depth) + 40_000.0 / spread - reach } else { F64(depth) - reach }
  })

  expect outlines.find(frame.picture()).chains.size == 0
}

test "a part that stands out from the noise is all that's found, in the noise or beside it" {
  (sigma, cx, sign) = (each(2, 4, 8), each(40, 200), each(-1, 1))
  noisy = Scene(80, 240, (_, _) => 128).with_noise(sigma, cx)
  ground = Scene(320, 240, (x, y) => if x < 80 { noisy.at(x, y) } else { 128 })
  contrast = sign * each(8 + 3 * sigma, 90)
  found = outlines.find(ground.with_disc(cx, 120, 25, contrast).picture())
  expect found.chains.size == 1 and loops_around(found.chains, cx, 120, 25, tolerance: 2.0) == 1
}

// Bolder texture has outlines of its own, which hide a faint part as any bold shape does.
test "texture on a flat ground hides no more than noise of deviation 10" {
  texture = Scene(60, 60, (_, _) => 128).with_even_noise(each(2, 10, 20, 40, 80), 1)
  ground = Scene(320, 240, (x, y) => if x < 60 and y < 60 { texture.at(x, y) } else { 128 })
  found = outlines.find(ground.with_disc(200, 140, 60, 30).picture())
  expect loops_around(found.chains, 200, 140, 60, tolerance: 2.0) == 1
}

test "clean dots and hairlines don't hide a faint disc" {
  (kind, contrast, angle) = (each(0..3), each(4, 12, 20), F64(each(0, 20, 43, 45)).to_radians())
  marked = Scene(160, 120, (x, y) => {
    off_line = ((F64(y) * angle.cos() - F64(x) * angle.sin() + 300.0) % 12.0 - 6.0).abs()
    cover = match kind {
      0 => F64(Int(x % 6 == 0 and y % 6 == 1))
      1 => F64(Int(off_line < 0.4))
      else => max(1.0 - off_line, 0.0)
    }

    100 + (if x < 60 { (cover * F64(contrast)).round().to_int_clamped(0, 255) } else { 0 })
  })

  found = outlines.find(marked.with_disc(110, 60, 30, 10).picture())
  expect loops_around(found.chains, 110, 60, 30, tolerance: 2.0) == 1
}

test "texture in a frame with no flat area hides no more than noise of deviation 10" {
  texture = Scene(100, 120, (_, _) => 128).with_noise(10, 1)
  ground = Scene(320, 120, (x, y) => if x < 100 { texture.at(x, y) } else { 128 })
  found = outlines.find(ground.with_noise(1, 2).with_disc(220, 60, 40, 30).picture())
  expect loops_around(found.chains, 220, 60, 40, tolerance: 2.0) == 1
}
