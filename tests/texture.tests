// Rule 8: texture and clean marks aren't taken for noise, or hide no more than a camera's would.

import outlines { Thresholds }
import random
import ./compare
import ./generators
import ./options { find_bridged_or_not }
import ./rims { loops_around }
import ./samples { dither }
import ./scenes { Scene, distance }

// Bold texture over two fifths of a picture or less, beside a bold part.

test "a bold disc is found beside a patch of black and white texture" {
  var rng = random.new(1)
  ground = Scene(320, 240, (x, y) => if x < 128 and y < 100 { 255 * rng.below(2) } else { 255 })
  found = find_bridged_or_not(ground.with_disc(240, 160, 30, -255))
  expect loops_around(found.chains, 240, 160, 30, tolerance: 2.0) == 1
}

test "a strip of dither doesn't hide a black disc, wherever it starts" {
  first = each(0..64)
  ground = Scene(320, 240, (x, y) => if first <= x < first + 124 { dither(x, y) } else { 255 })
  chains = find_bridged_or_not(ground.with_disc(240, 120, 40, -255)).chains
  expect loops_around(chains, 240, 120, 40, tolerance: 2.0) > 0
}

test "several narrow strips of dither don't hide a gray disc" {
  ground = Scene(640, 480, (x, y) => if x < 448 and 16 <= x % 64 < 32 { dither(x, y) } else { 255 })
  chains = find_bridged_or_not(ground.with_disc(540, 240, 60, -128)).chains
  expect loops_around(chains, 540, 240, 60, tolerance: 2.0) > 0
}

test "no texture over two fifths of a picture hides a bold part on a flat ground" (seed: u32) {
  var rng = random.new(seed)
  (radius, cx, cy) = (8 + rng.below(30), 50 + rng.below(100), 50 + rng.below(30))
  (ground, contrast) = each((255, -255), (20, 200))
  part = Scene(200, 130, (_, _) => ground).with_disc(cx, cy, radius, contrast)
  textured = generators.any_texture_over(
    part,
    each(20, 40),
    seed,
    (x, y) => distance(x, y, cx, cy) < F64(radius + 10),
  )
  expect loops_around(find_bridged_or_not(textured).chains, cx, cy, radius, tolerance: 2.0) > 0
}

test "wide strips of dither don't hide a bold disc on a camera's ground, with shading and noise" {
  (first, sigma) = (each(0, 21, 42), each(1, 4))
  lit = samples.lit_table(320, 240, 500).with_disc(270, 120, 30, -160).with_noise(sigma, first)
  ground = Scene(320, 240, (x, y) => if x < 220 and (x + first) % 64 < 32 {
    dither(x, y)
  } else {
    lit.at(x, y)
  })

  expect loops_around(find_bridged_or_not(ground).chains, 270, 120, 30, tolerance: 2.0) > 0
}

// Fine texture, which does pass for noise.

// Bolder texture has outlines of its own, which hide a faint part as any bold shape does.
test "texture on a flat ground hides no more than noise of deviation 10" {
  texture = Scene(60, 60, (_, _) => 128).with_even_noise(each(2, 10, 20, 40, 80), 1)
  ground = Scene(320, 240, (x, y) => if x < 60 and y < 60 { texture.at(x, y) } else { 128 })
  found = outlines.find(ground.with_disc(200, 140, 60, 30).picture())
  expect loops_around(found.chains, 200, 140, 60, tolerance: 2.0) == 1
}

test "texture in a frame with no flat area hides no more than noise of deviation 10" {
  texture = Scene(100, 120, (_, _) => 128).with_noise(10, 1)
  ground = Scene(320, 120, (x, y) => if x < 100 { texture.at(x, y) } else { 128 })
  found = outlines.find(ground.with_noise(1, 2).with_disc(220, 60, 40, 30).picture())
  expect loops_around(found.chains, 220, 60, 40, tolerance: 2.0) == 1
}

// Clean marks on a flat ground.

test "a faint disc on a clean ground is one loop" {
  found = find_bridged_or_not(Scene(320, 240, (_, _) => 100).with_disc(160, 120, 30, 8))
  expect found.chains.size == 1 and loops_around(found.chains, 160, 120, 30, tolerance: 2.0) == 1
  expect found.thresholds == Thresholds { weak: 62, strong: 124 }
}

test "each black dot on a clean ground is a loop" {
  dots = Scene(320, 240, (x, y) => if x % 40 == 20 and y % 40 == 21 { 0 } else { 255 })
  found = find_bridged_or_not(dots)
  expect found.chains.size == 48 and found.chains.all(chain => chain.is_closed)
  expect found.thresholds == Thresholds { weak: 311, strong: 622 }
}

test "clean dots and hairlines don't hide a faint disc" {
  (kind, contrast, angle) = (each(0..3), each(4, 12, 20), F64(each(0, 20, 43, 45)).to_radians())
  marked = Scene(160, 120, (x, y) => {
    off_line = ((F64(y) * angle.cos() - F64(x) * angle.sin() + 300.0) % 12.0 - 6.0).abs()
    cover = match kind {
      0 => F64(Int(x % 6 == 0 and y % 6 == 1))
      1 => F64(Int(off_line < 0.4))
      else => max(1.0 - off_line, 0.0)
    }

    100 + (if x < 60 { (cover * F64(contrast)).round().to_int_clamped(0, 255) } else { 0 })
  })

  found = outlines.find(marked.with_disc(110, 60, 30, 10).picture())
  expect loops_around(found.chains, 110, 60, 30, tolerance: 2.0) == 1
}

// Slanted edges that take up so much of the room that they could pass for noise.

// Expects an outline near each change in `clean`, away from the border. The blur rounds corners, so
// it may be two pixels off.
fn expect_outlined(clean: Scene, scene: Scene) {
  points = outlines.find(scene.picture()).chains.flat_map(chain => compare.pixels(chain.points))
  near =
    Set.of(points.flat_map(((x, y)) => List.filled_by(25, i => (x + i % 5 - 2, y + i / 5 - 2))))
  for y in 4..clean.height - 4 {
    for x in 4..clean.width - 4 {
      is_even = clean.at(x + 1, y) == clean.at(x, y) and clean.at(x, y + 1) == clean.at(x, y)
      expect is_even or near.has((x, y))
    }
  }
}

test "a black and white checkerboard is outlined when it stands on a corner" {
  board = Scene(64, 64, (x, y) => ((x + y) / 7 + (x - y + 64) / 7) % 2 * 255)
  expect_outlined(board, board)
}

test "black and white bars are found on a diagonal" {
  bars = Scene(60, 60, (x, y) => (x + y) / 5 % 2 * 200).with_noise(each(0, 2), 1)
  expect outlines.find(bars.picture()).chains.size == 23
}

test "clean bars and checks are outlined at any angle" (
  degrees: u8,
  size: u8,
  rise: u8,
  is_checked: Bool,
) {
  side = 4.0 + F64(size) / 64.0
  pattern = samples.pattern(40, 40, degrees, side, is_checked, max(Int(rise), 8))
  expect_outlined(pattern, pattern)
}

test "fine checks keep the stubs of their sides, which could pass for hairs" {
  pattern = samples.pattern(40, 40, 188, 4.0 + 75.0 / 64.0, true, 8)
  expect_outlined(pattern, pattern)
}

// Noise can by rare chance hide an edge, so the seeds are fixed.
test "bold bars and checks are outlined at any angle, with a camera's noise" {
  (degrees, side) = (15 * each(0..6), each(4.0, 5.0, 6.0))
  pattern = samples.pattern(40, 40, degrees, side, each(false, true), 160)
  expect_outlined(pattern, pattern.with_noise(2, degrees))
}
