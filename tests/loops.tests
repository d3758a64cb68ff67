// The measures of closed chains, around shapes whose true sizes are known.

import outlines { ChainMeasures, Inside, Place, Point }
import ./scenes { Scene }

fn from_center(x: F64, y: F64) -> F64 { (x - 48.3).hypot(y - 47.6) }

fn inside_of(chain: ChainMeasures) -> Inside { chain.inside else panic("the chain is open") }

// Whether a measure in units is within `percent` of one in pixels.
fn is_within(units: Int, percent: F64, pixels: F64) -> Bool {
  (F64(units) / 256.0 - pixels).abs() <= pixels * percent / 100.0
}

test "a washer's rim and hole are measured, and told apart" {
  washer = scenes.drawn(96, 220, 60, (x, y) => (from_center(x, y) - 21.0).abs() - 9.0)
  measured = outlines.measure(washer.picture())
  [rim, hole] = measured.measures else panic("there should be two chains")
  for center in [inside_of(rim).center, inside_of(hole).center] {
    expect from_center(F64(center.x) / 256.0, F64(center.y) / 256.0) <= 0.05
  }

  expect not inside_of(rim).is_brighter and inside_of(hole).is_brighter
  expect is_within(rim.length, 0.5, 188.50) and is_within(inside_of(rim).area, 0.5, 2827.4)
  expect is_within(hole.length, 1.0, 75.40) and is_within(inside_of(hole).area, 2.0, 452.4)
  expect outlines.measure(Scene(96, 96, (x, y) => washer.at(x, y) + 35).picture()) == measured
}

test "a disc in noise is placed within a tenth of a pixel" {
  disc = scenes.drawn(96, 60, 180, (x, y) => from_center(x, y) - 30.0, sigma: 5, seed: each(0..20))
  [rim] = outlines.measure(disc.picture()).measures else panic("there should be one chain")
  expect inside_of(rim).is_brighter
  expect is_within(rim.length, 0.5, 188.50) and is_within(inside_of(rim).area, 0.5, 2827.4)

  misses = rim.points.map(
    point => from_center(F64(point.place.x) / 256.0, F64(point.place.y) / 256.0) - 30.0
  )
  expect (misses.sum(miss => miss * miss) / F64(misses.size)).sqrt() < 0.1
}

test "even a speck or a hairline has the right brighter side" {
  (ground, shade) = each((40, 200), (200, 40))
  (width, height) = (each(1, 2, 3, 9), each(1, 2, 3, 9))
  speck =
    Scene(24, 24, (x, y) => if 8 <= x < 8 + width and 8 <= y < 8 + height { shade } else { ground })
  [rim] = outlines.measure(speck.picture()).measures else panic("there should be one chain")
  expect inside_of(rim).is_brighter == (shade > ground)
}

test "a part that the border cuts is open and has no inside, and comes before a whole one" {
  scene = Scene(64, 48, (x, y) => {
    if (x is 8..=19 and y is 8..=19) or (x is 40..=55 and y is 30..=47) { 200 } else { 40 }
  })

  measured = outlines.measure(scene.picture(), bridge_gaps: each(false, true))
  [cut, whole] = measured.outlines.chains else panic("there should be two chains")
  expect measured.outlines.junctions.is_empty()

  expect not cut.is_closed and cut.points.size == 48 and measured.measures[0].inside is none
  expect cut.points[0] == Point { x: 39, y: 47 } and cut.points[47] == Point { x: 55, y: 47 }

  expect whole.is_closed and whole.points.size == 41
  expect whole.points[..2] == [Point { x: 10, y: 7 }, Point { x: 11, y: 7 }]
  expect inside_of(measured.measures[1])
    == Inside { area: 35_464, center: Place { x: 3456, y: 3456 }, is_brighter: true }
}

test "nested squares come from the outside in, and an area includes any holes" {
  scene = Scene(64, 64, (x, y) => {
    if x is 24..=39 and y is 24..=39 { return 200 }
    if x is 16..=47 and y is 16..=47 { return 40 }
    if x is 8..=55 and y is 8..=55 { 200 } else { 40 }
  })

  measured = outlines.measure(scene.picture(), bridge_gaps: each(false, true))
  chains = measured.outlines.chains
  expect chains.all(chain => chain.is_closed) and measured.outlines.junctions.is_empty()
  expect chains.map(chain => chain.points[0])
    == [Point { x: 10, y: 7 }, Point { x: 18, y: 15 }, Point { x: 26, y: 23 }]

  center = Place { x: 8064, y: 8064 }
  expect measured.measures.map(inside_of) == [
    Inside { area: 588_424, center, is_brighter: true },
    Inside { area: 260_744, center, is_brighter: false },
    Inside { area: 64_136, center, is_brighter: true },
  ]
}
