// Measures whole chains, from the measures of their points.

import parallel
import ./gauge { Gauge, PointMeasures }
import ./linking { Chain }
import ./pictures { Picture }

pub data ChainMeasures {
  // One for each of the chain's points, in the same order.
  points: List<PointMeasures>,
}

// Returns the measures of each chain.
pub fn of(picture: Picture, chains: [Chain]) -> List<ChainMeasures> {
  parallel.map(chains, chain => of_chain(picture, chain))
}

fn of_chain(picture: Picture, chain: Chain) -> ChainMeasures {
  var meter = Gauge(picture)
  ChainMeasures { points: chain.points.map(point => meter.measure(point)) }
}
