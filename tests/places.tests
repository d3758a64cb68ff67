// The measures of single points, on edges whose true lines are known.

import outlines { Measured, Picture, Place, Point, PointMeasures }
import random
import ./scenes { Scene }

// Lists the points that aren't in a square picture's outermost four rows and columns.
fn inner_points(measured: Measured, side: Int) -> List<(Point, PointMeasures)> {
  var found = List<(Point, PointMeasures)>()
  for i, chain in measured.outlines.chains {
    for k, point in chain.points {
      if 4 <= point.x < side - 4 and 4 <= point.y < side - 4 {
        found.push((point, measured.measures[i].points[k]))
      }
    }
  }

  found
}

test "a clean step is exactly halfway between two columns or rows, whichever is brighter" {
  (before, after) = each((40, 200), (200, 40), (0, 255), (101, 99))
  (last, is_turned) = (each(4, 15, 27), each(false, true))
  step =
    Scene(32, 32, (x, y) => if (if is_turned { y } else { x }) <= last { before } else { after })
  measured = outlines.measure(step.picture())
  expect measured.outlines.chains == [
    outlines.Chain {
      points: List.filled_by(32, i => if is_turned {
        Point { x: i32(i), y: i32(last) }
      } else {
        Point { x: i32(last), y: i32(i) }
      }),
    },
  ]

  for i in 4..28 {
    point = measured.measures[0].points[i]
    (x, y, across, down) =
      (point.place.x, point.place.y, point.direction.across, point.direction.down)
    expect (if is_turned { (y, x) } else { (x, y) }) == (256 * last + 128, 256 * i)
    expect point.strength == 40 * (after - before).abs()
    expect (if is_turned { down } else { across }).sign() == (after - before).sign()
    expect (if is_turned { across } else { down }) == 0
  }
}

test "a bar is measured to a fraction of a pixel" {
  (level, width) = each((40, 20.0), (80, 20.25), (120, 20.5), (160, 20.75))
  bar = Scene(60, 20, (x, _) => if 20 <= x < 40 { 200 } else if x == 40 { level } else { 40 })
  measures = outlines.measure(bar.picture()).measures
  expect measures.size == 2

  (left, right) = (measures[0].points[10].place, measures[1].points[10].place)
  expect left.y == 2560 and right.y == 2560
  expect (F64(right.x - left.x) / 256.0 - width).abs() <= 0.05
}

// Draws an edge that faces `degrees` and is `offset` from the middle, and checks its inner points.
fn check_edge(side: Int, dark: Int, bright: Int, degrees: F64, offset: F64) -> Measured {
  (cos, sin, middle) = (degrees.to_radians().cos(), degrees.to_radians().sin(), F64(side / 2))
  edge =
    scenes.drawn(side, dark, bright, (x, y) => offset - (x - middle) * cos - (y - middle) * sin)
  measured = outlines.measure(edge.picture())
  for (_, point) in inner_points(measured, side) {
    (x, y) = (F64(point.place.x) / 256.0 - middle, F64(point.place.y) / 256.0 - middle)
    expect (x * cos + y * sin - offset).abs() <= 0.05

    (across, down) = (F64(point.direction.across), F64(point.direction.down))
    expect (down * cos - across * sin).atan2(across * cos + down * sin).to_degrees().abs() <= 2.0
  }

  measured
}

test "a straight edge is placed within a twentieth of a pixel at every whole degree" {
  measured = check_edge(48, 40, 200, F64(each(0..360)), 0.3)
  expect measured.outlines.chains.size == 1 and inner_points(measured, 48).size >= 38
}

// The drawing's own samples are furthest off where an edge is close to upright or diagonal.
test "any straight edge of 50 levels or more is placed within a twentieth of a pixel" (seed: u32) {
  var rng = random.new(seed)
  for _ in 0..10 {
    contrast = 50 + rng.below(if rng.chance(0.5) { 3 } else { 206 })
    dark = rng.below(256 - contrast)
    spread = rng.choice([0.0, 3.0, 45.0]) else panic("there are three")
    degrees = F64(45 * rng.below(8)) + spread * (rng.float() - 0.5)
    _ = check_edge(20, dark, dark + contrast, degrees, 20.0 * rng.float() - 10.0)
  }
}

test "a bridge is marked and stays at its center, and a junction is the same in all its chains" {
  regions = Scene(48, 48, (x, y) => if y < 24 { 20 } else if x < 24 { 140 } else { 240 })
  bridged = outlines.measure(regions.picture(), bridge_gaps: true)
  junction = Point { x: 23, y: 24 }
  expect bridged.outlines.chains.size == 3 and bridged.outlines.junctions == [junction]

  ends = inner_points(bridged, 48).filter(((point, _)) => point == junction)
  expect ends == [ends[0], ends[0], ends[0]]
  expect bridged.measures.sum(chain => chain.points.count(point => point.is_bridge)) == 1
  expect inner_points(bridged, 48)
      .filter(((_, own)) => own.is_bridge)
      .map(((point, own)) => (point, own.place))
    == [(Point { x: 23, y: 25 }, Place { x: 5888, y: 6400 })]

  unbridged = outlines.measure(regions.picture()).measures
  expect unbridged.size == 2
    and unbridged.all(chain => chain.points.all(point => not point.is_bridge))
}

test "a picture that's one pixel high is measured" {
  measured = outlines.measure(Picture([40, 40, 200, 200], 4, 1))
  expect measured.outlines.chains.map(chain => chain.points) == [[Point { x: 1, y: 0 }]]
  expect measured.measures[0].points.map(point => point.place) == [Place { x: 384, y: 0 }]
  expect measured.measures[0].length == 0
}

test "a flat picture, and one with no pixels, have no measures" {
  flat = Scene(each(0, 9), each(0, 9), (_, _) => 77)
  measured = outlines.measure(flat.picture(), each(false, true))
  expect measured.outlines.chains.is_empty() and measured.measures.is_empty()
}
