// Where a faint edge runs into a bolder one, the bold one's flank can hide the last pixel of its
// crest. Bridging fills such gaps, for callers who ask for it.

import ./bitmap { Bitmap }
import ./crests { Crest }
import ./neighbors { Direction }
import ./pictures { Picture, Point }

// Extends each free end by one pixel, if that joins it to an outline. Adds those pixels to `edges`,
// and with a strength of 0 to `found`, which stays in reading order.
pub fn bridge_gaps(edit edges: Bitmap, edit found: List<Crest>, picture: Picture) {
  var bridges = List<Point>()
  for crest in found {
    around = edges.around(edges.place(crest.point))
    if around.count_ones() != 1 or not edges.has(edges.place(crest.point)) { continue }

    for direction in ahead[neighbors.opposite(around.trailing_zeros())] {
      gap = neighbors.step(crest.point, direction)
      if picture.has(gap) and try_bridge(edit edges, gap) {
        bridges.push(gap)
        break
      }
    }
  }

  found = merged(found, bridges.sorted_by(point => (point.y, point.x)))
}

// For each heading, the way straight on, and then the two that are next to it. 4 isn't a heading.
const ahead: [[Direction; 3]; 9] = [
  [0, 1, 3],
  [1, 0, 2],
  [2, 1, 5],
  [3, 0, 6],
  [4, 4, 4],
  [5, 2, 8],
  [6, 3, 7],
  [7, 6, 8],
  [8, 5, 7],
]

// Adds `gap` if it touches more than the free end, and leaves the outline one pixel wide.
fn try_bridge(edit edges: Bitmap, gap: Point) -> Bool {
  touched = edges.around(edges.place(gap))
  if touched.count_ones() < 2 or neighbors.is_elbow(touched) { return false }

  edges.add(edges.place(gap))
  var is_thin = true
  neighbors.each_direction(touched, direction => {
    around = edges.around(edges.place(neighbors.step(gap, direction)))
    if neighbors.is_elbow(around) and not neighbors.is_junction(neighbors.links(around)) {
      is_thin = false
    }
  })

  if not is_thin { edges.remove(edges.place(gap)) }
  is_thin
}

fn merged(found: [Crest], bridges: [Point]) -> List<Crest> {
  var all = List<Crest>(), start = 0
  all.reserve(found.size + bridges.size)
  for point in bridges {
    end = found.partition_point(crest => crest.point.is_before(point))
    all.extend(found[start..end])
    all.push(Crest { point, strength: 0 })
    start = end
  }

  all.extend(found[start..])
  all
}
