// Bold texture over two fifths of a picture or less, beside a bold part.

import random
import ./generators
import ./options { find_bridged_or_not }
import ./rims { loops_around }
import ./samples { dither }
import ./scenes { Scene, distance }

test "a strip of dither doesn't hide a black disc, wherever it starts" {
  first = each(0..64)
  ground = Scene(320, 240, (x, y) => if first <= x < first + 124 { dither(x, y) } else { 255 })
  chains = find_bridged_or_not(ground.with_disc(240, 120, 40, -255)).chains
  expect loops_around(chains, 240, 120, 40, tolerance: 2.0) > 0
}

test "several narrow strips of dither don't hide a gray disc" {
  ground = Scene(640, 480, (x, y) => if x < 448 and 16 <= x % 64 < 32 { dither(x, y) } else { 255 })
  chains = find_bridged_or_not(ground.with_disc(540, 240, 60, -128)).chains
  expect loops_around(chains, 540, 240, 60, tolerance: 2.0) > 0
}

test "no texture over two fifths of a picture hides a bold part on a flat ground" (seed: u32) {
  var rng = random.new(seed)
  (radius, cx, cy) = (8 + rng.below(30), 50 + rng.below(100), 50 + rng.below(30))
  (ground, contrast) = each((255, -255), (20, 200))
  part = Scene(200, 130, (_, _) => ground).with_disc(cx, cy, radius, contrast)
  textured = generators.any_texture_over(
    part,
    each(20, 40),
    seed,
    (x, y) => distance(x, y, cx, cy) < F64(radius + 10),
  )
  expect loops_around(find_bridged_or_not(textured).chains, cx, cy, radius, tolerance: 2.0) > 0
}

test "wide strips of dither don't hide a bold disc on a camera's ground, with shading and noise" {
  (first, sigma) = (each(0, 21, 42), each(1, 4))
  lit = samples.lit_table(320, 240, 500).with_disc(270, 120, 30, -160).with_noise(sigma, first)
  ground = Scene(320, 240, (x, y) => if x < 220 and (x + first) % 64 < 32 {
    dither(x, y)
  } else {
    lit.at(x, y)
  })

  expect loops_around(find_bridged_or_not(ground).chains, 270, 120, 30, tolerance: 2.0) > 0
}
