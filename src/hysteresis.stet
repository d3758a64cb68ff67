// Keeps a weak pixel only when it connects to a strong one. It takes all the weak pixels out, and
// puts back those that it can reach. Most are decided within their band.

import ./bands { Band }
import ./bitmap { Bitmap, Place, touch }

// Whether these pixels touch no others of `edges`. So a pixel connects to a strong one unless it's
// on an island of weak ones.
pub spec fn is_island(edges: Bitmap, island: [Place]) -> Bool {
  opaque

  every place in island {
    every other: Place {
      if edges.holds(other) and touch(edges.stride(), place, other) { island.has(other) }
    }
  }
}

// Whether nothing was added, and all that went was whole islands of weak pixels.
pub spec fn lost_only_islands(before: Bitmap, after: Bitmap, weak: [Place]) -> Bool {
  every place: Place {
    after.holds(place) == before.holds(place)
      or (before.holds(place) and weak.has(place) and after.is_clear_around(place))
  }
}

// Removes the weak pixels that don't connect to a strong one from `edges`. `weak` lists them all,
// and may also have some that aren't in `edges`.
pub fn drop_unconnected(edit edges: Bitmap, weak: [Place]) {
  claim lost_only_islands(old edges, edges, weak)

  // No island of weak pixels is left.
  claim every island: List<Place> {
    if is_island(old edges, island) and every place in island { weak.has(place) } {
      every place in island { not edges.holds(place) }
    }
  }

  present = edges.members_of(weak)
  edges.remove_all(present)

  spec strong = edges
  var kept = List<Place>(), holders = List<Place>()
  for i, place in present {
    invariant every other: Place {
      kept.has(other) == (present[..i].has(other) and not edges.is_clear_around(other))
    }

    if edges.around(place) != 0 { kept.push(place) }
  }

  // With the pixels that hold them taken out instead, the weak ones touch only each other. That
  // saves making a second bitmap as large as the picture.
  for i, place in kept {
    invariant bitmap.are_moved(strong, edges, [], holders)
    invariant every done in kept[..i] { edges.is_clear_around(done) }

    edges.remove_neighbors(place, edit holders)
  }

  spec distant = edges
  spec held = kept
  prove every place in present { distant.is_clear_around(place) }
  edges.add_all(present)
  edges.remove_all(kept)
  spec flooded = edges
  edges.remove_connected(edit kept)
  proof flood_stays_on(flooded, present, kept, held.size)
  prove every island: List<Place> {
    if is_island(old edges, island) and every place in island { weak.has(place) } {
      every place in kept { not island.has(place) }
    }
  } by {
    flood_stays_off(old edges, island, kept, held.size)
  }

  edges.remove_all(present)
  edges.add_all(kept)
  edges.add_all(holders)
}

// Does the same to a band's own `edges`, and returns the weak pixels that it had to leave in doubt.
// Those reach a seam, or one of the `elbows` that thinning may yet remove. Thinning never splits an
// outline, so one that has any other strong pixel is sure to be kept.
pub simd fn drop_in_band(
  edit edges: Bitmap,
  band: Band,
  take weak: List<Place>,
  elbows: [Place],
) -> List<Place> {
  if weak.is_empty() { return weak }

  var waiting = edges.blank_copy()
  set_aside(edit edges, edit waiting, weak)
  set_aside(edit edges, edit waiting, elbows)
  put_back(edit edges, edit waiting, weak, (kept, place) => kept.around(place) != 0)
  weak.retain(place => waiting.has(place))

  (inner_start, inner_end) = (edges.row_start(band.top + 1), edges.row_start(band.bottom - 1))
  put_back(edit edges, edit waiting, weak, (_, place) => not (inner_start <= place < inner_end))
  put_back(edit edges, edit waiting, elbows, (_, _) => true)
  weak.filter(place => edges.has(place))
}

inline fn set_aside(edit edges: Bitmap, edit waiting: Bitmap, places: [Place]) {
  for place in places {
    if edges.has(place) {
      edges.remove(place)
      waiting.add(place)
    }
  }
}

// Puts back each of `starts` that `is_held`, with the waiting pixels that connect to it.
inline fn put_back(
  edit edges: Bitmap,
  edit waiting: Bitmap,
  starts: [Place],
  is_held: fn(Bitmap, Place) -> Bool,
) {
  var found = List<Place>()
  for start in starts {
    if not waiting.has(start) or not is_held(edges, start) { continue }
    waiting.remove(start)
    found.push(start)
    waiting.remove_connected(edit found)
    edges.add_all(found)
    found.clear()
  }
}

// A flood that starts on an island stays on it.
proof fn flood_stays_on(edges: Bitmap, island: [Place], found: [Place], first: Int) {
  require is_island(edges, island), bitmap.spreads(edges.stride(), found, first)
  require every i, place in found {
    if i < first { island.has(place) } else { edges.holds(place) or island.has(place) }
  }

  claim every place in found { island.has(place) }

  prove every n in 0..found.size + 1 {
    every i in 0..n { island.has(found[i]) }
  }
}

// One that starts elsewhere never reaches it.
proof fn flood_stays_off(edges: Bitmap, island: [Place], found: [Place], first: Int) {
  require is_island(edges, island), bitmap.spreads(edges.stride(), found, first)
  require every i, place in found { edges.holds(place) and (i >= first or not island.has(place)) }
  claim every place in found { not island.has(place) }

  prove every n in 0..found.size + 1 {
    every i in 0..n { not island.has(found[i]) }
  }
}
