// Measures whole chains, from the measures of their points.

import parallel
import ./gauge { Gauge, PointMeasures }
import ./linking { Chain }
import ./pictures { Picture, Point }

pub data ChainMeasures {
  // One for each of the chain's points, in the same order.
  points: List<PointMeasures>,
  // Along straight lines from place to place, in 256ths of a pixel.
  length: Int,
}

// Returns the measures of each chain. `bridges` has the points that only bridge a gap.
pub fn of(picture: Picture, chains: [Chain], bridges: Set<Point>) -> List<ChainMeasures> {
  parallel.map(chains, chain => of_chain(picture, chain, bridges))
}

fn of_chain(picture: Picture, chain: Chain, bridges: Set<Point>) -> ChainMeasures {
  var meter = Gauge(picture)
  points = chain.points.map(point => meter.measure(point, bridges.has(point)))
  ChainMeasures { length: length_of(points), points }
}

// Each line's length is rounded down to this many bits below a unit. It's either 0 or at least one
// unit, so it loses under a millionth of itself, however many lines there are.
const fraction_bits = 20

fn length_of(points: [PointMeasures]) -> Int {
  var sum = i128(0)
  for i in 1..points.size {
    (from, to) = (points[i - 1].place, points[i].place)
    square = (to.x - from.x).pow(2) + (to.y - from.y).pow(2)
    sum += (square << (2 * fraction_bits)).isqrt()
  }

  Int((sum + (1 << (fraction_bits - 1))) >> fraction_bits)
}
