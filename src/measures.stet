// Measures whole chains, from the measures of their points.

import parallel
import ./gauge { Gauge, PointMeasures }
import ./linking { Chain }
import ./pictures { Picture, Point }

pub data ChainMeasures {
  // One for each of the chain's points, in the same order.
  points: List<PointMeasures>,
}

// Returns the measures of each chain. `bridges` has the points that only bridge a gap.
pub fn of(picture: Picture, chains: [Chain], bridges: Set<Point>) -> List<ChainMeasures> {
  parallel.map(chains, chain => of_chain(picture, chain, bridges))
}

fn of_chain(picture: Picture, chain: Chain, bridges: Set<Point>) -> ChainMeasures {
  var meter = Gauge(picture)
  ChainMeasures { points: chain.points.map(point => meter.measure(point, bridges.has(point))) }
}
