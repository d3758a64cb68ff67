// Keeps a weak pixel only when it connects to a strong one.

import ./bitmap { Bitmap }
import ./crests { Crest }
import ./neighbors
import ./pictures { Point }

// Removes the weak pixels that don't connect to a strong one from `edges`, which holds some of the
// points of `found`. It takes all the weak pixels out, and puts back those that it can reach.
pub fn drop_unconnected(edit edges: Bitmap, found: [Crest], strong: Int) {
  var waiting = edges.blank_copy()
  for crest in found {
    if crest.strength < strong and edges.has(edges.place(crest.point)) {
      edges.remove(edges.place(crest.point))
      waiting.add(waiting.place(crest.point))
    }
  }

  var pending = List<Point>()
  for crest in found {
    if not waiting.has(waiting.place(crest.point)) or edges.around(edges.place(crest.point)) == 0 {
      continue
    }

    waiting.remove(waiting.place(crest.point))
    pending.push(crest.point)
    while pending.pop() is some(point) {
      edges.add(edges.place(point))
      neighbors.each_direction(waiting.around(waiting.place(point)), direction => {
        next = neighbors.step(point, direction)
        waiting.remove(waiting.place(next))
        pending.push(next)
      })
    }
  }
}
