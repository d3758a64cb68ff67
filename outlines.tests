import ./tests/compare
import ./tests/generators
import ./tests/plain
import ./tests/scenes { Scene }

test "the chains match the plain version however the picture is divided" (seed: u32, size: u8) {
  (scene, bridge_gaps) = (generators.any_scene(seed), seed % 2 == 0)
  faintest = each(none, some(generators.any_contrast(seed)))
  found = find_in_bands(scene.picture(), bridge_gaps, faintest, 1 + size % 20, _ => {})
  expect compare.plain_outlines(found) == plain.find(scene.grid(), bridge_gaps, faintest)
}

// The rest are pictures whose true outlines are known. They catch a mistake that the plain version
// shares.

// Draws a bright shape with a soft border, given each pixel's distance outside it.
fn shape(side: Int, distance: fn(F64, F64) -> F64) -> Scene {
  Scene(side, side, (x, y) => 60 + (60.0 - 120.0 * distance(F64(x), F64(y))).to_int_clamped(0, 120))
}

test "a disc is one closed loop, within a pixel of its rim" (size: u8, shift: u8) {
  (radius, center) = (5.0 + F64(size) / 20.0, 23.0 + F64(shift) / 256.0)
  disc = shape(48, (x, y) => (x - center).hypot(y - 23.3) - radius)
  found = find(disc.with_noise(each(0, 5), shift).picture())
  expect found.chains.size == 1 and found.chains[0].is_closed and found.junctions.is_empty()
  for point in found.chains[0].points {
    expect ((F64(point.x) - center).hypot(F64(point.y) - 23.3) - radius).abs() < 1.0
  }
}

test "a square is one closed loop at any angle" (degrees: u8) {
  angle = F64(degrees).to_radians()
  square = shape(40, (x, y) => {
    along = (x - 19.4) * angle.cos() + (y - 19.7) * angle.sin()
    across = (y - 19.7) * angle.cos() - (x - 19.4) * angle.sin()
    max(along.abs(), across.abs()) - 10.0
  })

  found = find(square.picture())
  expect found.chains.size == 1 and found.chains[0].is_closed
}

test "a step is one chain from border to border, however faint or bold" {
  contrast = each(2, 10, 255)
  step = Scene(20, 9, (x, _) => if x < 10 { 0 } else { contrast })
  expect find(step.picture()).chains
    == [Chain { points: List.filled_by(9, y => Point { x: 9, y: i32(y) }) }]
}

test "a slanted edge is one chain, with no spur where it leaves the picture" {
  angle = F64(3 * each(0..120)).to_radians()
  half = shape(24, (x, y) => (x - 11.4) * angle.cos() + (y - 11.7) * angle.sin())
  expect find(half.picture()).chains.size == 1
}

test "three regions meet at a junction, whichever way up they are" {
  (is_flipped, is_turned) = (each(false, true), each(false, true))
  regions = Scene(24, 24, (x, y) => {
    (across, down) = if is_turned { (y, x) } else { (x, y) }
    if (down < 12) != is_flipped { 20 } else if across < 12 { 220 } else { 120 }
  })

  found = find(regions.picture())
  expect found.junctions.size == 1 and found.chains.size == 3
  expect found.chains.all(chain => chain.starts_at_junction != chain.ends_at_junction)
}

// The bold edge's flank swamps the faint one's crest.
test "a faint edge may stop short of a bolder one, unless gaps are bridged" {
  regions = Scene(24, 24, (x, y) => if y < 12 { 120 } else if x < 12 { 20 } else { 220 })
  found = find(regions.picture())
  expect found.junctions.is_empty() and found.chains.size == 2
  expect found.chains[0].points.has(Point { x: 11, y: 13 })
  expect found.chains[1].points.last() == Point { x: 13, y: 12 }
  expect find(regions.picture(), bridge_gaps: true).junctions == [Point { x: 11, y: 13 }]
}

test "with bridges, three regions meet at a junction whichever is the brightest" {
  shades = each(
    [20, 120, 220],
    [20, 220, 120],
    [120, 20, 220],
    [120, 220, 20],
    [220, 20, 120],
    [220, 120, 20],
  )
  (is_flipped, is_turned) = (each(false, true), each(false, true))
  regions = Scene(24, 24, (x, y) => {
    (across, down) = if is_turned { (y, x) } else { (x, y) }
    if (down < 12) != is_flipped { shades[0] } else { shades[1 + across / 12] }
  })

  found = find(regions.picture(), bridge_gaps: true)
  expect found.junctions.size == 1 and found.chains.size == 3
}

test "an edge is followed as it fades, but one that's as faint all along is dropped" {
  fading = Scene(40, 60, (x, y) => if x < 10 {
    160 - 2 * y.clamp(10, 48)
  } else if x < 30 {
    40
  } else {
    64
  })

  found = find(fading.picture())
  expect found.thresholds.weak <= 24 * 40 < found.thresholds.strong
  expect found.chains.size == 1 and found.chains[0].points.size == 60
}

test "smooth shading has no edges" (across: u8, down: u8) {
  shading = Scene(32, 32, (x, y) => (x * across + y * down) / 64)
  expect find(shading.picture()).chains.is_empty()
}

test "a small object is all that's found in a field of noise" {
  speck = shape(200, (x, y) => (x - 90.0).hypot(y - 70.0) - 5.0)
  found = find(speck.with_noise(each(1, 4, 12), 7).picture())
  expect found.chains.size == 1 and found.chains[0].is_closed
}

test "every bar is found in a picture that's all bars" {
  bar = each(3..=9)
  bars = Scene(20 * bar, 6, (x, _) => x / bar % 2 * 200)
  expect find(bars.picture()).chains.size == 19
}
