// The figures that README.md gives for measures where an edge isn't clean, straight and alone.

import outlines { ChainMeasures }
import ./scenes { Scene }

// A spot's distances from near the middle of a picture of 48 by 48, along and across `degrees`.
fn turned(x: F64, y: F64, degrees: Int) -> (F64, F64) {
  (cos, sin) = (F64(degrees).to_radians().cos(), F64(degrees).to_radians().sin())
  ((x - 24.3) * cos + (y - 23.6) * sin, (y - 23.6) * cos - (x - 24.3) * sin)
}

fn in_pixels(units: Int) -> F64 { F64(units) / 256.0 }

// Lists the places that are well inside the picture, as `turned` gives them.
fn spots(scene: Scene, degrees: Int) -> List<(F64, F64)> {
  found = outlines.measure(scene.picture()).measures
    .flat_map(
      chain => chain.points.map(point => (in_pixels(point.place.x), in_pixels(point.place.y)))
    )
    .filter(((x, y)) => 5.0 <= x <= 42.0 and 5.0 <= y <= 42.0)
  expect not found.is_empty()
  found.map(((x, y)) => turned(x, y, degrees))
}

fn only_loop(scene: Scene) -> (F64, F64) {
  [ChainMeasures { length, inside: some(inside), .. }] =
    outlines.measure(scene.picture()).measures else panic("there should be one closed chain")
  (in_pixels(length), in_pixels(inside.area))
}

test "noise moves places by about 0.8 of its deviation over the contrast" {
  (contrast, sigma) = each((120, 5), (50, 5), (120, 10))
  var misses = List<F64>()
  for degrees in 0..90 by 9 {
    edge = scenes.drawn(48, 60, 60 + contrast, (x, y) => turned(x, y, degrees).0, sigma, degrees)
    misses.append(spots(edge, degrees).map(spot => spot.0))
  }

  expect (misses.sum(miss => miss * miss) / F64(misses.size)).sqrt()
    < 0.85 * F64(sigma) / F64(contrast)
}

test "a curve is pulled inward, which costs a disc about 6 square pixels" {
  (radius, pull) = each((3.0, 0.35), (5.0, 0.23), (12.0, 0.11))
  disc = scenes.drawn(48, 40, 200, (x, y) => (x - 24.3).hypot(y - 23.6) - radius)
  expect spots(disc, 0).all(((x, y)) => 0.0 < radius - x.hypot(y) < pull)
  expect 5.0 < 3.14159 * radius * radius - only_loop(disc).1 < 7.0
}

test "a right angle is cut, which costs about a pixel of length" {
  degrees = 5 * each(0..18)
  square = scenes.drawn(48, 40, 200, (x, y) => {
    (along, across) = turned(x, y, degrees)
    max(along.abs(), across.abs()) - 10.0
  })

  for (along, across) in spots(square, degrees) {
    (u, v) = (10.0 - along.abs(), 10.0 - across.abs())
    expect min(u, v).abs() < if u.hypot(v) < 3.0 { 0.8 } else { 0.06 }
  }

  (length, area) = only_loop(square)
  expect 3.5 < 80.0 - length < 4.5 and 4.0 < 400.0 - area < 7.0
}

test "the sides of a thin bar push each other apart" {
  (width, push) = each((1.0, 1.05), (2.0, 0.65), (3.0, 0.25), (4.0, 0.08), (5.0, 0.05))
  degrees = 9 * each(0..10)
  bar = scenes.drawn(48, 40, 200, (x, y) => turned(x, y, degrees).0.abs() - width / 2.0)
  expect spots(bar, degrees).all(((along, _)) => -0.05 < along.abs() - width / 2.0 < push)
}

test "a soft edge is placed less well, the wider it is" {
  (width, miss) = each((1.0, 0.07), (2.0, 0.07), (4.0, 0.07), (6.0, 0.35))
  degrees = 9 * each(0..10)
  ramp = scenes.clean_photo(48, 48, (x, y) => {
    40.0 + 50.0 * (0.5 + turned(F64(x), F64(y), degrees).0 / width).clamp(0.0, 1.0)
  })

  expect spots(ramp, degrees).all(((along, _)) => along.abs() < miss)
}
