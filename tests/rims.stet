// Tells whether chains follow the rim of a disc that a test drew. Each test gives its own
// tolerance, which is how many pixels a point may be from the rim.

import outlines { Chain, Point }
import ./scenes { distance }

pub fn is_near(point: Point, cx: Int, cy: Int, radius: Int, tolerance: F64) -> Bool {
  (distance(point.x, point.y, cx, cy) - F64(radius)).abs() <= tolerance
}

// Whether a chain is closed, and all near the rim.
pub fn is_around(chain: Chain, cx: Int, cy: Int, radius: Int, tolerance: F64) -> Bool {
  chain.is_closed and chain.points.all(point => is_near(point, cx, cy, radius, tolerance))
}

pub fn loops_around(chains: [Chain], cx: Int, cy: Int, radius: Int, tolerance: F64) -> Int {
  chains.count(chain => is_around(chain, cx, cy, radius, tolerance))
}
