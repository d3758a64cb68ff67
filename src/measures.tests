import ./gauge { Direction }

// The last place of the largest picture, across or down.
const far = 256 * 0x7fff_fffe

// Returns points at these places, moved right and down by `shift`.
fn through(places: [(Int, Int)], shift: Int = 0) -> List<PointMeasures> {
  places.map(((x, y)) => PointMeasures {
    place: gauge.Place { x: x + shift, y: y + shift },
    strength: 0,
    direction: Direction { across: 0, down: 0 },
    is_bridge: false,
  })
}

test "a length is along straight lines, wherever they lie" {
  shift = each(0, far - 768)
  expect length_of(through([(5, 5)], shift)) == 0
  expect length_of(through([(0, 0), (300, 400), (300, 400), (300, 100)], shift)) == 800
  expect length_of(through([(0, 0), (768, 768)], shift)) == 1086
}

test "rounding doesn't add up along a chain" (across: u16, down: u16, count: u16) {
  (x, y) = (across % 769, down % 769)
  points = through(List.filled_by(count % 5000 + 1, i => (i * x, i % 2 * y)))
  exact = F64(points.size - 1) * F64(x).hypot(F64(y))
  expect (F64(length_of(points)) - exact).abs() <= max(1.0, exact / 100_000.0)
}

test "nor does it along a great many of the shortest slanted lines" {
  expect length_of(through(List.filled_by(200_001, i => (i, i)))) == 282_843
}
