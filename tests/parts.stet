// Draws solid parts whose corners, inward or outward, are all 30 degrees or more.

import math { tau }
import random
import ./scenes { Scene }

pub type Shape = triangle | flat_triangle | diamond | star | notched_square

pub data Part { scene: Scene, area: F64 }

// A bold part that's turned any way, and is darker or brighter than its ground. Its sharpest
// corners are often close to 30 degrees.
pub fn any_part(shape: Shape, seed: Int) -> Part {
  var rng = random.new(seed)
  tip = (30.0 + 29.0 * rng.float().powi(4)).to_radians()
  (turn, cx, cy) = (tau * rng.float(), 49.0 + rng.float(), 49.0 + rng.float())
  corners = shape.corners(tip)
    .map(((x, y)) => (cx + x * turn.cos() - y * turn.sin(), cy + x * turn.sin() + y * turn.cos()))

  var twice_area = 0.0
  for i, (x, y) in corners {
    next = corners[(i + 1) % corners.size]
    twice_area += x * next.1 - next.0 * y
  }

  (dark, bright) = (rng.below(41), 200 + rng.below(56))
  (ground, shade) = if rng.chance(0.5) { (dark, bright) } else { (bright, dark) }
  Part { scene: scenes.polygon(ground, shade, corners), area: twice_area.abs() / 2.0 }
}

// Lists the corners in order, within 44 pixels of (0, 0). The sharpest have the angle `tip`.
fn Shape.corners(self, tip: F64) -> List<(F64, F64)> {
  spread = (tip / 2.0).tan()
  match self {
    :triangle => [(-30.0, 0.0), (25.0, 55.0 * spread), (25.0, -55.0 * spread)]
    :flat_triangle => [(-36.0, -20.0), (36.0, -20.0), (0.0, 36.0 * tip.tan() - 20.0)]
    :diamond => [(-40.0, 0.0), (0.0, 40.0 * spread), (40.0, 0.0), (0.0, -40.0 * spread)]
    :star => List.filled_by(10, i => {
      reach = if i % 2 == 0 {
        42.0
      } else {
        42.0 * (tip / 2.0).sin() / (tip / 2.0 + tau / 10.0).sin()
      }

      (reach * (F64(i) * tau / 10.0).cos(), reach * (F64(i) * tau / 10.0).sin())
    })
    :notched_square => [
      (-25.0, -25.0),
      (25.0, -25.0),
      (25.0, -30.0 * spread),
      (-5.0, 0.0),
      (25.0, 30.0 * spread),
      (25.0, 25.0),
      (-25.0, 25.0),
    ]
  }
}
