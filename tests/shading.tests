// Uneven light, with and without a part under it. Shading is gentle if no two pixels that share a
// side differ by more than one gray level.

import outlines { Chain, Point }
import ./compare
import ./generators
import ./options { find_bridged_or_not }
import ./rims { is_around }
import ./samples
import ./scenes { Scene }

fn expect_nothing(scene: Scene) {
  found = find_bridged_or_not(scene)
  expect found.chains.size == 0 and found.junctions.size == 0
}

// Returns a scene's chain, and expects it to have no other, and no junction.
fn only_chain(scene: Scene) -> Chain {
  found = find_bridged_or_not(scene)
  expect found.chains.size == 1 and found.junctions.is_empty()
  found.chains[0]
}

test "an empty table under uneven light has no outlines" {
  expect_nothing(samples.lit_table(640, 480, 1000))
}

test "an empty table under uneven light has no outlines with a little noise" {
  expect_nothing(samples.lit_table(640, 480, 1000).with_even_noise(2, 1))
}

test "a small empty table has no outlines, with mild light and a trace of noise" {
  expect_nothing(samples.lit_table(320, 240, 500).with_even_noise(1, 1))
}

test "a pyramid of light on an even ground has no outlines" {
  expect_nothing(Scene(300, 300, (x, y) => max(100, 180 - (x - 150).abs() - (y - 150).abs())))
}

test "a faint part is all that's found on a table under uneven light" {
  scene = samples.lit_table(640, 480, 1000).with_disc(100, 100, 20, -12)
  expect is_around(only_chain(scene), 100, 100, 20, tolerance: 1.0)
}

test "a part is all that's found on a table under uneven light, with a little noise" {
  scene = samples.lit_table(640, 480, 1000).with_disc(100, 100, 20, -30).with_even_noise(2, 1)
  expect is_around(only_chain(scene), 100, 100, 20, tolerance: 1.0)
}

test "a clean step of 8 levels is found" {
  step = Scene(20, 9, (x, _) => if x < 10 { 100 } else { 108 })
  expect find_bridged_or_not(step).chains
    == [Chain { points: List.filled_by(9, y => Point { x: 9, y: i32(y) }) }]
}

// Noise can by rare chance look like an edge, so the tests that add it have fixed seeds.
test "slight noise doesn't turn gentle shading of any shape into edges" {
  seed = each(0..30)
  expect_nothing(generators.any_shading(90, 70, seed).with_even_noise(each(1, 2), seed))
}

test "a part is all that's found on gentle shading of any shape" {
  seed = each(0..36)
  (radius, contrast) = (6 + seed % 7, (24 + seed / 2) * (if seed % 2 == 0 { 1 } else { -1 }))
  part = generators.any_shading(140, 100, seed).with_disc(50, 40, radius, contrast)
  scene = part.with_even_noise(seed % 3, seed)
  expect is_around(only_chain(scene), 50, 40, radius, tolerance: 1.0)
}

// Just outside a part, the fading flank of its edge adds to the shading's slope.
test "a part is all that's found on the steepest gentle shading, however bold it is" {
  slope = Scene(120, 120, (x, y) => (x + y + 10).clamp(90, 170))
  radius = each(9, 12)
  scene = slope.with_disc(60, 60, radius, each(-1, 1) * 2 * each(9..=24))
  expect is_around(only_chain(scene), 60, 60, radius, tolerance: 1.0)
}

test "a step of 8 levels is found at any angle, though its soft border has steps of one" {
  angle = F64(5 * each(0..72)).to_radians()
  step = Scene(24, 24, (x, y) => {
    distance = (F64(x) - 11.4) * angle.cos() + (F64(y) - 11.7) * angle.sin()
    100 + (4.0 + 8.0 * distance).round().to_int_clamped(0, 8)
  })

  expect outlines.find(step.picture()).chains.size == 1
}

// The border weakens such steps, so they might not survive thresholds that were raised for every
// picture.
test "a clean step of 8 levels is found in a tiny picture, and across a corner" {
  tiny = Scene(6, 6, (x, y) => if x + y < 5 { 100 } else { 108 })
  corner = Scene(20, 20, (x, y) => if x + y < 1 { 100 } else { 108 })
  expect outlines.find(tiny.picture()).chains.map(chain => compare.pixels(chain.points))
    == [[(4, 0), (3, 1), (3, 2), (2, 3), (1, 3), (0, 4)]]
  expect outlines.find(corner.picture()).chains.map(chain => compare.pixels(chain.points))
    == [[(1, 0), (0, 1)]]
}

test "a lone pixel that's up to 4 levels off counts as shading, as it may be a coarse sensor's" {
  offset = each(-5, -4, 2, 4, 5)
  step =
    Scene(20, 9, (x, y) => if (x, y) == (3, 3) { 100 + offset } else if x < 10 { 100 } else { 107 })
  expect outlines.find(step.picture()).chains.size == Int(offset.abs() > 4)
}

test "the faintest upright step that's found is 2 levels, or 8 if there's shading anywhere" {
  (contrast, is_shaded) = (each(1..=9), each(false, true))
  step =
    Scene(20, 9, (x, _) => if x < 10 { 100 } else { 100 + contrast + Int(is_shaded and x > 16) })
  expect outlines.find(step.picture()).chains.size
    == Int(contrast >= (if is_shaded { 8 } else { 2 }))
}
