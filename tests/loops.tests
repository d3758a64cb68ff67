// The measures of closed chains, around shapes whose true sizes are known.

import outlines { ChainMeasures, Inside }
import ./scenes { Scene }

fn from_center(x: F64, y: F64) -> F64 { (x - 48.3).hypot(y - 47.6) }

fn inside_of(chain: ChainMeasures) -> Inside { chain.inside else panic("the chain is open") }

// Whether a measure in units is within `percent` of one in pixels.
fn is_within(units: Int, percent: F64, pixels: F64) -> Bool {
  (F64(units) / 256.0 - pixels).abs() <= pixels * percent / 100.0
}

test "a washer's rim and hole are measured, and told apart" {
  washer = scenes.drawn(96, 220, 60, (x, y) => (from_center(x, y) - 21.0).abs() - 9.0)
  measured = outlines.measure(washer.picture())
  [rim, hole] = measured.measures else panic("there should be two chains")
  for center in [inside_of(rim).center, inside_of(hole).center] {
    expect from_center(F64(center.x) / 256.0, F64(center.y) / 256.0) <= 0.05
  }

  expect not inside_of(rim).is_brighter and inside_of(hole).is_brighter
  expect is_within(rim.length, 0.5, 188.50) and is_within(inside_of(rim).area, 0.5, 2827.4)
  expect is_within(hole.length, 1.0, 75.40) and is_within(inside_of(hole).area, 2.0, 452.4)
  expect outlines.measure(Scene(96, 96, (x, y) => washer.at(x, y) + 35).picture()) == measured
}

test "a disc in noise is placed within a tenth of a pixel" {
  disc = scenes.drawn(96, 60, 180, (x, y) => from_center(x, y) - 30.0, sigma: 5, seed: each(0..20))
  [rim] = outlines.measure(disc.picture()).measures else panic("there should be one chain")
  expect inside_of(rim).is_brighter
  expect is_within(rim.length, 0.5, 188.50) and is_within(inside_of(rim).area, 0.5, 2827.4)

  misses = rim.points.map(
    point => from_center(F64(point.place.x) / 256.0, F64(point.place.y) / 256.0) - 30.0
  )
  expect (misses.sum(miss => miss * miss) / F64(misses.size)).sqrt() < 0.1
}

test "even a speck or a hairline has the right brighter side" {
  (ground, shade) = each((40, 200), (200, 40))
  (width, height) = (each(1, 2, 3, 9), each(1, 2, 3, 9))
  speck =
    Scene(24, 24, (x, y) => if 8 <= x < 8 + width and 8 <= y < 8 + height { shade } else { ground })
  [rim] = outlines.measure(speck.picture()).measures else panic("there should be one chain")
  expect inside_of(rim).is_brighter == (shade > ground)
}
