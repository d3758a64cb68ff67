// Rule 2: a flat picture has no edges, and gentle shading is never an edge, with or without a part
// under it. Shading is gentle if no two pixels that share a side differ by more than one gray
// level.

import outlines { Chain, Contrast }
import ./generators
import ./options { find_bridged_or_not }
import ./plain
import ./rims { is_around }
import ./samples
import ./scenes { Scene }

fn expect_nothing(scene: Scene) {
  found = find_bridged_or_not(scene)
  expect found.chains.size == 0 and found.junctions.size == 0
}

// Returns a scene's chain, and expects it to have no other, and no junction.
fn only_chain(scene: Scene) -> Chain {
  found = find_bridged_or_not(scene)
  expect found.chains.size == 1 and found.junctions.is_empty()
  found.chains[0]
}

test "a flat picture has no edges" (width: u8, height: u8, shade: u8, bridge_gaps: Bool) {
  scene = Scene(width, height, (_, _) => shade)
  found = outlines.find(scene.picture(), bridge_gaps)
  expect found.chains.is_empty() and found.junctions.is_empty()
}

test "gentle shading is never an edge" (width: u8, height: u8, seed: u32, bridge_gaps: Bool) {
  shading = generators.any_shading(1 + width / 2, 1 + height / 2, seed)
  found = outlines.find(shading.picture(), bridge_gaps)
  expect found.chains.is_empty() and found.junctions.is_empty()

  // Nor is it weak, or it would grow as hairs on any outline that it touched.
  expect plain.measure(plain.smooth(shading.grid())).values
    .all(strength => strength < found.thresholds.weak)
}

test "an empty table under uneven light has no outlines" {
  expect_nothing(samples.lit_table(640, 480, 1000))
}

test "an empty table under uneven light has no outlines with a little noise" {
  expect_nothing(samples.lit_table(640, 480, 1000).with_even_noise(2, 1))
}

test "a small empty table has no outlines, with mild light and a trace of noise" {
  expect_nothing(samples.lit_table(320, 240, 500).with_even_noise(1, 1))
}

test "a pyramid of light on an even ground has no outlines" {
  expect_nothing(Scene(300, 300, (x, y) => max(100, 180 - (x - 150).abs() - (y - 150).abs())))
}

test "a faint part is all that's found on a table under uneven light" {
  scene = samples.lit_table(640, 480, 1000).with_disc(100, 100, 20, -12)
  expect is_around(only_chain(scene), 100, 100, 20, tolerance: 1.0)
}

test "a part is all that's found on a table under uneven light, with a little noise" {
  scene = samples.lit_table(640, 480, 1000).with_disc(100, 100, 20, -30).with_even_noise(2, 1)
  expect is_around(only_chain(scene), 100, 100, 20, tolerance: 1.0)
}

// Noise can by rare chance look like an edge, so the tests that add it have fixed seeds.
test "slight noise doesn't turn gentle shading of any shape into edges" {
  seed = each(0..30)
  expect_nothing(generators.any_shading(90, 70, seed).with_even_noise(each(1, 2), seed))
}

test "a part is all that's found on gentle shading of any shape" {
  seed = each(0..36)
  (radius, contrast) = (6 + seed % 7, (24 + seed / 2) * (if seed % 2 == 0 { 1 } else { -1 }))
  part = generators.any_shading(140, 100, seed).with_disc(50, 40, radius, contrast)
  scene = part.with_even_noise(seed % 3, seed)
  expect is_around(only_chain(scene), 50, 40, radius, tolerance: 1.0)
}

// Just outside a part, the fading flank of its edge adds to the shading's slope.
test "a part is all that's found on the steepest gentle shading, however bold it is" {
  slope = Scene(120, 120, (x, y) => (x + y + 10).clamp(90, 170))
  radius = each(9, 12)
  scene = slope.with_disc(60, 60, radius, each(-1, 1) * 2 * each(9..=24))
  expect is_around(only_chain(scene), 60, 60, radius, tolerance: 1.0)
}

test "a lone pixel that's up to 4 levels off counts as shading, as it may be a coarse sensor's" {
  offset = each(-5, -4, 2, 4, 5)
  step =
    Scene(20, 9, (x, y) => if (x, y) == (3, 3) { 100 + offset } else if x < 10 { 100 } else { 107 })
  expect outlines.find(step.picture()).chains.size == Int(offset.abs() > 4)
}

// The rule outranks a small number for the faintest step.

test "a number under 8 is obeyed, unless there's shading anywhere" {
  (faintest, contrast, is_shaded) = (Contrast(each(1..=8)), each(1..=9), each(false, true))
  step =
    Scene(20, 9, (x, _) => if x < 10 { 100 } else { 100 + contrast + Int(is_shaded and x > 16) })
  count = outlines.find(step.picture(), faintest: faintest).chains.size
  if is_shaded or contrast == 1 {
    expect count == Int(contrast >= 8)
  } else if contrast >= faintest or 3 * contrast <= 2 * faintest {
    expect count == Int(contrast >= faintest)
  }
}

test "gentle shading is never an edge, however small the number" (seed: u32, bridge_gaps: Bool) {
  shading = generators.any_shading(1 + seed % 101, 1 + seed % 67, seed)
  expect outlines.find(shading.picture(), bridge_gaps, Contrast(each(1, 5))).chains.is_empty()
}

test "with a number of 1, a part is all that's found on the steepest gentle shading" {
  slope = Scene(120, 120, (x, y) => (x + y + 10).clamp(90, 170))
  part = slope.with_disc(60, 60, each(9, 12), each(-1, 1) * 6 * each(3..=8))
  expect outlines.find(part.picture(), faintest: 1).chains.map(chain => chain.is_closed) == [true]
}
