import ./gauge { Direction }

// The last place of the largest picture, across or down.
const far = 256 * 0x7fff_fffe

// Returns points at these places, moved right and down by `shift`.
fn through(places: [(Int, Int)], shift: Int = 0) -> List<PointMeasures> {
  places.map(((x, y)) => PointMeasures {
    place: Place { x: x + shift, y: y + shift },
    strength: 0,
    direction: Direction { across: 0, down: 0 },
    is_bridge: false,
  })
}

test "a length is along straight lines, wherever they lie" {
  shift = each(0, far - 768)
  expect length_of(through([(5, 5)], shift)) == 0
  expect length_of(through([(0, 0), (300, 400), (300, 400), (300, 100)], shift)) == 800
  expect length_of(through([(0, 0), (768, 768)], shift)) == 1086
}

test "rounding doesn't add up along a chain" (across: u16, down: u16, count: u16) {
  (x, y) = (across % 769, down % 769)
  points = through(List.filled_by(count % 5000 + 1, i => (i * x, i % 2 * y)))
  exact = F64(points.size - 1) * F64(x).hypot(F64(y))
  expect (F64(length_of(points)) - exact).abs() <= max(1.0, exact / 100_000.0)
}

test "rounding doesn't add up along a great many of the shortest slanted lines" {
  expect length_of(through(List.filled_by(200_001, i => (i, i)))) == 282_843
}

// Measures a polygon whose brighter side is of no interest, and moves its center back by `shift`.
fn polygon(places: [(Int, Int)], shift: Int) -> (Int, Int, Int) {
  closed = through(places + [places[0]], shift)
  inside = inside_of(closed.map(_ => Point { x: 0, y: 0 }), closed)
  (inside.area, inside.center.x - shift, inside.center.y - shift)
}

test "an area and a center are the same whichever way a loop runs, and wherever it lies" {
  triangle: List<(Int, Int)> = [(0, 0), (768, 0), (0, 512)]
  expect polygon(each(triangle, triangle.reversed()), each(0, 12_345, far - 768)) == (768, 256, 171)
}

test "a loop with no area, or whose center would be outside its box, has the middle of the box" {
  shift = each(0, far - 768)
  expect polygon([(0, 10), (100, 10), (400, 10)], shift) == (0, 200, 10)
  expect polygon([(0, 0), (512, 512), (512, 0), (0, 512)], shift) == (0, 256, 256)

  // The two halves of this bow tie nearly cancel.
  expect polygon([(0, 0), (512, 512), (512, 0), (0, 500)], shift) == (12, 256, 256)
}

test "any loop has an area that isn't negative, and a center within its box" (
  first: (u8, u8),
  rest: List<(u8, u8)>,
) {
  places = ([first] + rest).map(((x, y)) => (Int(x), Int(y)))
  (area, x, y) = polygon(places, 0)
  expect area >= 0
  expect places.any(place => place.0 <= x) and places.any(place => place.0 >= x)
  expect places.any(place => place.1 <= y) and places.any(place => place.1 >= y)
  expect polygon(places.reversed(), 0) == (area, x, y)
}

test "the brighter side is settled by the sum of the rises, and a tie is darker" {
  // A diamond, with how much the brightness rises inward at its top. It falls by 10 at the others.
  (rise, is_brighter) = each((31, true), (30, false), (-10, false))
  clockwise: List<(i32, i32, i32, i32)> = [
    (1, 0, 0, i32(rise)),
    (2, 1, 10, 0),
    (1, 2, 0, 10),
    (0, 1, -10, 0),
    (1, 0, 0, i32(rise)),
  ]
  corners = each(clockwise, clockwise.reversed())
  points = corners.map(((_, _, across, down)) => PointMeasures {
    ..through([(256, 256)])[0],
    direction: Direction { across, down },
  })

  expect is_brighter_inside(corners.map(((x, y, _, _)) => Point { x, y }), points) == is_brighter
}
