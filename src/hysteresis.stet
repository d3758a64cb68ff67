// Keeps a weak pixel only when it connects to a strong one.

import parallel
import ./bands { Band }
import ./bitmap { Bitmap, Place }

// Removes the weak pixels that don't connect to a strong one from `edges`. `weak` lists each band's
// weak pixels, and may also have some that aren't in `edges`.
pub fn drop_unconnected(edit edges: Bitmap, bands: [Band], weak: [List<Place>]) {
  if weak.all(places => places.is_empty()) { return }

  // Most connect within their own band. The rest are then tried in the whole picture.
  doubtful =
    parallel.filled_by(bands.size, i => unconnected_within(edges, bands[i], weak[i])).flatten()
  if not doubtful.is_empty() { _ = take_unconnected(edit edges, doubtful) }
}

fn unconnected_within(edges: Bitmap, band: Band, weak: [Place]) -> List<Place> {
  if weak.is_empty() { return [] }
  var part = edges.copy_of(band)
  unconnected = take_unconnected(edit part, weak)
  weak.filter(place => unconnected.has(place))
}

// Takes all the weak pixels out of `edges`, puts back those that it can reach, and returns the
// rest.
simd fn take_unconnected(edit edges: Bitmap, weak: [Place]) -> Bitmap {
  var waiting = edges.blank_copy()
  for place in weak {
    if edges.has(place) {
      edges.remove(place)
      waiting.add(place)
    }
  }

  var pending = List<Place>()
  for start in weak {
    if not waiting.has(start) or edges.around(start) == 0 { continue }
    waiting.remove(start)
    pending.push(start)
    waiting.remove_connected(edit pending, place => edges.add(place))
  }

  waiting
}
