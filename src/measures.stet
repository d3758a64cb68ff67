// Measures whole chains, from the measures of their points.

import parallel
import ./gauge { Gauge, Place, PointMeasures, units_per_pixel }
import ./linking { Chain }
import ./pictures { Picture, Point }

pub data ChainMeasures {
  // One for each of the chain's points, in the same order.
  points: List<PointMeasures>,
  // Along straight lines from place to place, in 256ths of a pixel.
  length: Int,
  // It's none unless the chain is closed.
  inside: Inside?,
}

// What a closed chain encloses.
pub data Inside {
  // Of the polygon through the places, in 256ths of a square pixel. It's never negative.
  area: Int,
  // The polygon's center of mass. If it's too tangled or thin to have one within the box around the
  // places, this is the middle of that box.
  center: Place,
  // Whether it's brighter just inside the chain than just outside, on average. If not, it's darker.
  is_brighter: Bool,
}

// Whether these measures keep the rules for a chain of this picture.
pub spec fn ChainMeasures.suit(self, picture: Picture, chain: Chain) -> Bool {
  @points.size == chain.points.size
    and (every k, point in chain.points { @points[k].suit(picture, point) })
    and (@inside is not none) == chain.is_closed
    and (if @inside is some(inside) {
      inside.area >= 0 and is_in_box(inside.center, @points)
    } else {
      true
    })
}

// Whether a pixel has the same measures wherever it appears.
pub spec fn agree_on_pixels(chains: [Chain], measures: [ChainMeasures]) -> Bool {
  every i, chain in chains {
    every j, other in chains {
      every k, point in chain.points {
        every m, again in other.points {
          point != again or measures.get(i)?.points.get(k) == measures.get(j)?.points.get(m)
        }
      }
    }
  }
}

// Whether a spot is within the box around these points' places.
spec fn is_in_box(spot: Place, points: [PointMeasures]) -> Bool {
  (any point in points { point.place.x <= spot.x })
    and (any point in points { point.place.x >= spot.x })
    and (any point in points { point.place.y <= spot.y })
    and (any point in points { point.place.y >= spot.y })
}

// Returns the measures of each chain. `bridges` has the points that only bridge a gap.
pub fn of(picture: Picture, chains: [Chain], bridges: Set<Point>) -> List<ChainMeasures> {
  claim result.size == chains.size and every i, chain in chains { result[i].suit(picture, chain) }
  claim agree_on_pixels(chains, result)

  parallel.map(chains, chain => of_chain(picture, chain, bridges))
}

fn of_chain(picture: Picture, chain: Chain, bridges: Set<Point>) -> ChainMeasures {
  claim result.suit(picture, chain)
  claim every k, point in chain.points { result.points[k].is_bridge == bridges.has(point) }

  var meter = Gauge(picture)
  points = chain.points.map(point => meter.measure(point, bridges.has(point)))
  inside: Inside? = if chain.is_closed { inside_of(chain.points, points) } else { none }
  ChainMeasures { length: length_of(points), inside, points }
}

// Each line's length is rounded down to this many bits below a unit. It's either 0 or at least one
// unit, so it loses under a millionth of itself, however many lines there are.
const fraction_bits = 20

fn length_of(points: [PointMeasures]) -> Int {
  var sum = i128(0)
  for i in 1..points.size {
    (from, to) = (points[i - 1].place, points[i].place)
    square = (to.x - from.x).pow(2) + (to.y - from.y).pow(2)
    sum += (square << (2 * fraction_bits)).isqrt()
  }

  Int((sum + (1 << (fraction_bits - 1))) >> fraction_bits)
}

// The polygon is a fan of triangles from the picture's corner, each counted for or against by the
// way that it turns. Far from that corner they're huge and nearly cancel, so the sums are exact.
fn inside_of(pixels: [Point], points: [PointMeasures]) -> Inside {
  claim result.area >= 0 and is_in_box(result.center, points)

  var twice_area = i128(0), moment_x = i128(0), moment_y = i128(0)
  for i in 1..points.size {
    (from, to) = (points[i - 1].place, points[i].place)
    triangle = i128(from.x * (to.y - from.y) - from.y * (to.x - from.x))
    twice_area += triangle
    moment_x += triangle * (from.x + to.x)
    moment_y += triangle * (from.y + to.y)
  }

  Inside {
    area: Int((twice_area.abs() + units_per_pixel) / (2 * units_per_pixel)),
    center: center_of(points, moment_x, moment_y, 3 * twice_area),
    is_brighter: is_brighter_inside(pixels, points),
  }
}

fn center_of(points: [PointMeasures], moment_x: i128, moment_y: i128, mass: i128) -> Place {
  claim is_in_box(result, points)

  var low = points[0].place, high = points[0].place
  for point in points {
    low = Place { x: min(low.x, point.place.x), y: min(low.y, point.place.y) }
    high = Place { x: max(high.x, point.place.x), y: max(high.y, point.place.y) }
  }

  middle = Place {
    x: low.x + (high.x - low.x).ceil_div(2),
    y: low.y + (high.y - low.y).ceil_div(2),
  }

  x = moment_x.div_round(mass, :half_up) else return middle
  y = moment_y.div_round(mass, :half_up) else return middle
  if low.x <= x <= high.x and low.y <= y <= high.y {
    Place { x: Int(x), y: Int(y) }
  } else {
    middle
  }
}

// Adds up how much the brightness rises inward, all the way around. This goes by the pixels, whose
// loop never crosses itself, since the places of a very thin one can turn it inside out.
fn is_brighter_inside(pixels: [Point], points: [PointMeasures]) -> Bool {
  var clockwise_area = i128(0), rise_to_the_right = 0
  for i in 1..pixels.size {
    (across, down) = (Int(pixels[i].x) - pixels[i - 1].x, Int(pixels[i].y) - pixels[i - 1].y)
    clockwise_area += (Int(pixels[i - 1].x) + pixels[i].x) * down
    for direction in [points[i - 1].direction, points[i].direction] {
      rise_to_the_right += across * direction.down - down * direction.across
    }
  }

  clockwise_area.sign() * rise_to_the_right > 0
}
