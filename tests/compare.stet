// Puts the package's results in the plain version's terms.

import outlines { Chain, ChainMeasures, Outlines, Point, PointMeasures }
import ./plain { Pixel }
import ./plain_measures

pub fn pixels(points: [Point]) -> List<Pixel> { points.map(point => (Int(point.x), Int(point.y))) }

pub fn plain_chain(chain: Chain) -> plain.Chain {
  plain.Chain {
    points: pixels(chain.points),
    is_closed: chain.is_closed,
    starts_at_junction: chain.starts_at_junction,
    ends_at_junction: chain.ends_at_junction,
  }
}

pub fn plain_outlines(found: Outlines) -> plain.Outlines {
  plain.Outlines {
    chains: found.chains.map(plain_chain),
    junctions: pixels(found.junctions),
    weak: found.thresholds.weak,
    strong: found.thresholds.strong,
  }
}

pub fn plain_point_measures(point: PointMeasures) -> plain_measures.Point {
  plain_measures.Point {
    place: (point.place.x, point.place.y),
    strength: point.strength,
    direction: (Int(point.direction.across), Int(point.direction.down)),
    is_bridge: point.is_bridge,
  }
}

pub fn plain_chain_measures(chain: ChainMeasures) -> plain_measures.Chain {
  plain_measures.Chain {
    points: chain.points.map(plain_point_measures),
    length: chain.length,
    inside: chain.inside.map(inside => plain_measures.Inside {
      area: inside.area,
      center: (inside.center.x, inside.center.y),
      is_brighter: inside.is_brighter,
    }),
  }
}
