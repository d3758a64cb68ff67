// Keeps a weak pixel only when it connects to a strong one.

import ./bitmap { Bitmap }
import ./crests { Crest }
import ./neighbors
import ./pictures { Point }

// Removes the weak pixels that don't connect to a strong one from `edges`, which holds some of the
// points of `found`. It takes all the weak pixels out, and puts back those that it can reach.
pub fn drop_unconnected(edit edges: Bitmap, found: [Crest], strong: Int) {
  var waiting = edges.blank_copy()
  for crest in found {
    if crest.strength < strong and edges.has(crest.point) {
      edges.remove(crest.point)
      waiting.add(crest.point)
    }
  }

  var pending = List<Point>()
  for crest in found {
    if not waiting.has(crest.point) or edges.around(crest.point) == 0 { continue }
    waiting.remove(crest.point)
    pending.push(crest.point)
    while pending.pop() is some(point) {
      edges.add(point)
      neighbors.each_direction(waiting.around(point), direction => {
        next = neighbors.step(point, direction)
        waiting.remove(next)
        pending.push(next)
      })
    }
  }
}
