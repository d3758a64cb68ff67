// Puts the package's results in the plain version's terms.

import outlines { Chain, Outlines, Point }
import ./plain { Pixel }

pub fn pixels(points: [Point]) -> List<Pixel> { points.map(point => (Int(point.x), Int(point.y))) }

pub fn plain_chain(chain: Chain) -> plain.Chain {
  plain.Chain {
    points: pixels(chain.points),
    is_closed: chain.is_closed,
    starts_at_junction: chain.starts_at_junction,
    ends_at_junction: chain.ends_at_junction,
  }
}

pub fn plain_outlines(found: Outlines) -> plain.Outlines {
  plain.Outlines {
    chains: found.chains.map(plain_chain),
    junctions: pixels(found.junctions),
    weak: found.thresholds.weak,
    strong: found.thresholds.strong,
  }
}
