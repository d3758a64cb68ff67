// A slanted crest comes out as a staircase. Thinning removes its elbows, to leave it one pixel
// wide.

import ./bitmap { Bitmap }
import ./crests { Crest }
import ./neighbors

// Removes redundant pixels from `edges`, which holds the points of `found`. The weakest go first,
// so that those closest to the true edge remain. Ties go in the order of `found`.
pub fn thin(edit edges: Bitmap, found: [Crest]) {
  // Removing a pixel never makes an elbow, so these are the only candidates there will be.
  var elbows = found.filter(crest => neighbors.is_elbow(edges.around(edges.place(crest.point))))
  elbows.sort_by_int(crest => crest.strength)

  // But it can make an elbow redundant that was needed before, so they're tried until none goes.
  loop {
    size_before = elbows.size
    elbows.retain(crest => {
      around = edges.around(edges.place(crest.point))
      if not neighbors.is_redundant(around) { return neighbors.is_elbow(around) }
      edges.remove(edges.place(crest.point))
      false
    })

    if elbows.size == size_before { return }
  }
}
