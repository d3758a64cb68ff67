// Keeps a weak pixel only when it connects to a strong one. It takes all the weak pixels out, and
// puts back those that it can reach. Most are decided within their band.

import ./bands { Band }
import ./bitmap { Bitmap, Place }

// Removes the weak pixels that don't connect to a strong one from `edges`. `weak` lists them all,
// and may also have some that aren't in `edges`.
pub fn drop_unconnected(edit edges: Bitmap, weak: [Place]) {
  present = weak.filter(place => edges.has(place))
  edges.remove_all(present)

  var kept = present.filter(place => edges.around(place) != 0), holders = List<Place>()

  // With the pixels that hold them taken out instead, the weak ones touch only each other. That
  // saves making a second bitmap as large as the picture.
  for place in kept { edges.remove_neighbors(place, edit holders) }
  edges.add_all(present)
  edges.remove_all(kept)
  edges.remove_connected(edit kept)
  edges.remove_all(present)
  edges.add_all(kept)
  edges.add_all(holders)
}

// Does the same to a band's own `edges`, and returns the weak pixels that it had to leave in doubt.
// Those reach a seam, or one of the `elbows` that thinning may yet remove. Thinning never splits an
// outline, so one that has any other strong pixel is sure to be kept.
pub simd fn drop_in_band(
  edit edges: Bitmap,
  band: Band,
  take weak: List<Place>,
  elbows: [Place],
) -> List<Place> {
  if weak.is_empty() { return weak }

  var waiting = edges.blank_copy()
  set_aside(edit edges, edit waiting, weak)
  set_aside(edit edges, edit waiting, elbows)
  put_back(edit edges, edit waiting, weak, (kept, place) => kept.around(place) != 0)
  weak.retain(place => waiting.has(place))

  (inner_start, inner_end) = (edges.row_start(band.top + 1), edges.row_start(band.bottom - 1))
  put_back(edit edges, edit waiting, weak, (_, place) => not (inner_start <= place < inner_end))
  put_back(edit edges, edit waiting, elbows, (_, _) => true)
  weak.filter(place => edges.has(place))
}

inline fn set_aside(edit edges: Bitmap, edit waiting: Bitmap, places: [Place]) {
  for place in places {
    if edges.has(place) {
      edges.remove(place)
      waiting.add(place)
    }
  }
}

// Puts back each of `starts` that `is_held`, with the waiting pixels that connect to it.
inline fn put_back(
  edit edges: Bitmap,
  edit waiting: Bitmap,
  starts: [Place],
  is_held: fn(Bitmap, Place) -> Bool,
) {
  var found = List<Place>()
  for start in starts {
    if not waiting.has(start) or not is_held(edges, start) { continue }
    waiting.remove(start)
    found.push(start)
    waiting.remove_connected(edit found)
    edges.add_all(found)
    found.clear()
  }
}
