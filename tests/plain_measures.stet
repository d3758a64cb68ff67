// The plain integer version of the measures. Like plain.stet, it shares no code with the package.

import ./plain { Grid, Pixel }

pub data Point { place: (Int, Int), strength: Int, direction: (Int, Int), is_bridge: Bool }
pub data Chain { points: List<Point>, length: Int, inside: Inside? }
pub data Inside { area: Int, center: (Int, Int), is_brighter: Bool }

// A point only bridges a gap if it's in none of the chains that are found without bridging.
pub fn of(picture: Grid, chains: [plain.Chain], unbridged: [plain.Chain]) -> List<Chain> {
  crests = Set.of(unbridged.flat_map(chain => chain.points))
  smoothed = plain.smooth(picture)
  strengths = plain.measure(smoothed)
  chains.map(chain => {
    points = chain.points.map(pixel => point(smoothed, strengths, pixel, not crests.has(pixel)))
    Chain {
      points,
      length: length(points.map(own => own.place)),
      inside: if chain.is_closed { inside(chain.points, points) } else { none },
    }
  })
}

pub fn point(smoothed: Grid, strengths: Grid, pixel: Pixel, is_bridge: Bool) -> Point {
  (x, y) = pixel
  Point {
    place: if is_bridge { (256 * x, 256 * y) } else { place(smoothed, pixel) },
    strength: strengths.at(x, y),
    direction: plain.sobel(smoothed, x, y),
    is_bridge,
  }
}

// Lists the lines from each spot to the next.
fn lines(spots: [(Int, Int)]) -> List<((Int, Int), (Int, Int))> {
  List.filled_by(spots.size - 1, i => (spots[i], spots[i + 1]))
}

fn length(places: [(Int, Int)]) -> Int {
  scale = 1 << 20
  squares = lines(places).map((((x, y), (u, v))) => (u - x) * (u - x) + (v - y) * (v - y))
  nearest(squares.sum(square => (square * scale * scale).isqrt()), scale)
}

// It's positive if the spots run clockwise.
fn twice_area(spots: [(Int, Int)]) -> Int { lines(spots).sum((((x, y), (u, v))) => x * v - u * y) }

fn inside(pixels: [Pixel], points: [Point]) -> Inside {
  // Going clockwise, the inside is on the right.
  inward = twice_area(pixels).sign()
  var rise = 0
  for i, ((x, y), (u, v)) in lines(pixels) {
    for (dx, dy) in [points[i].direction, points[i + 1].direction] {
      rise += dx * inward * (y - v) + dy * inward * (u - x)
    }
  }

  places = points.map(own => own.place)
  Inside {
    area: nearest(twice_area(places).abs(), 512),
    center: center(places),
    is_brighter: rise > 0,
  }
}

fn center(places: [(Int, Int)]) -> (Int, Int) {
  (xs, ys) = (places.map(spot => spot.0).sorted(), places.map(spot => spot.1).sorted())
  (left, right, top, bottom) = (xs[0], xs[xs.size - 1], ys[0], ys[ys.size - 1])
  mass = 3 * twice_area(places)
  if mass != 0 {
    across = nearest(lines(places).sum((((x, y), (u, v))) => (x + u) * (x * v - u * y)), mass)
    down = nearest(lines(places).sum((((x, y), (u, v))) => (y + v) * (x * v - u * y)), mass)
    if left <= across <= right and top <= down <= bottom { return (across, down) }
  }

  (nearest(left + right, 2), nearest(top + bottom, 2))
}

fn place(smoothed: Grid, pixel: Pixel) -> (Int, Int) {
  (x, y) = pixel
  (dx, dy) = plain.sobel(smoothed, x, y)
  if (dx, dy) == (0, 0) { return (256 * x, 256 * y) }

  is_across = dx.abs() >= dy.abs()
  samples = [-2, -1, 0, 1, 2].map(k => {
    (u, v) = if is_across { (x + k, y) } else { (x, y + k) }
    (other_dx, other_dy) =
      plain.sobel(smoothed, u.clamp(0, smoothed.width - 1), v.clamp(0, smoothed.height - 1))
    dx * other_dx + dy * other_dy
  })

  // The highest of the middle three. At a tie it's the pixel's own, or else the later one.
  var top = 2
  for k in [3, 1] {
    if samples[k] > samples[top] { top = k }
  }

  (before, here, after) = (samples[top - 1], samples[top], samples[top + 1])
  var crossing = 256 * (top - 2)
  if here >= max(before, after) and here > min(before, after) {
    crossing += nearest(256 * (after - before), 2 * (2 * here - before - after))
  }

  // The edge is square to the gradient, and crosses the axis there.
  rise = crossing * (if is_across { dx } else { dy })
  right = nearest(rise * dx, dx * dx + dy * dy).clamp(-256, 256)
  down = nearest(rise * dy, dx * dx + dy * dy).clamp(-256, 256)
  (
    (256 * x + right).clamp(0, 256 * (smoothed.width - 1)),
    (256 * y + down).clamp(0, 256 * (smoothed.height - 1)),
  )
}

fn nearest(dividend: Int, divisor: Int) -> Int {
  dividend.mul_div(1, divisor, :half_up) else panic("no divisor is 0")
}
