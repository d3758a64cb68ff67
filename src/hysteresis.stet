// Keeps a weak pixel only when it connects to a strong one. It takes all the weak pixels out, and
// puts back those that it can reach. Most are decided within their band.

part proofs/hysteresis

import ./bands { Band }
import ./bitmap { Bitmap, Place, touch }

// Whether these pixels touch no others of `edges`. So a pixel connects to a strong one unless it's
// on an island of weak ones.
pub spec fn is_island(edges: Bitmap, island: [Place]) -> Bool {
  opaque

  every place in island {
    every other: Place {
      if edges.holds(other) and touch(edges.stride(), place, other) { island.has(other) }
    }
  }
}

// Whether nothing was added, and all that went was whole islands of weak pixels.
pub spec fn lost_only_islands(before: Bitmap, after: Bitmap, weak: [Place]) -> Bool {
  every place: Place {
    after.holds(place) == before.holds(place)
      or (before.holds(place) and weak.has(place) and after.is_clear_around(place))
  }
}

// Removes the weak pixels that don't connect to a strong one from `edges`. `weak` lists them all,
// and may also have some that aren't in `edges`.
pub fn drop_unconnected(edit edges: Bitmap, weak: [Place]) {
  claim lost_only_islands(old edges, edges, weak)

  // No island of weak pixels is left.
  claim every island: List<Place> {
    if is_island(old edges, island) and every place in island { weak.has(place) } {
      every place in island { not edges.holds(place) }
    }
  }

  present = edges.members_of(weak)
  edges.remove_all(present)

  spec strong = edges
  var kept = List<Place>(), holders = List<Place>()
  for i, place in present {
    invariant every other: Place {
      kept.has(other) == (present[..i].has(other) and not edges.is_clear_around(other))
    }

    if edges.around(place) != 0 { kept.push(place) }
  }

  // With the pixels that hold them taken out instead, the weak ones touch only each other. That
  // saves making a second bitmap as large as the picture.
  for i, place in kept {
    invariant bitmap.are_moved(strong, edges, [], holders)
    invariant every done in kept[..i] { edges.is_clear_around(done) }

    edges.remove_neighbors(place, edit holders)
  }

  spec held = kept
  edges.add_all(present)
  edges.remove_all(kept)
  spec flooded = edges
  edges.remove_connected(edit kept)
  proof flood_stays_on(flooded, present, kept, held.size)
  prove every island: List<Place> {
    if is_island(old edges, island) and every place in island { weak.has(place) } {
      every place in kept { not island.has(place) }
    }
  } by {
    flood_stays_off(old edges, island, kept, held.size)
  }

  edges.remove_all(present)
  edges.add_all(kept)
  edges.add_all(holders)
}

// Does the same to a band's own `edges`, and returns the weak pixels that it had to leave in doubt.
// Those reach a seam, or one of the `elbows` that thinning may yet remove. Thinning never splits an
// outline, so one that has any other strong pixel is sure to be kept.
pub simd fn drop_in_band(
  edit edges: Bitmap,
  band: Band,
  weak: [Place],
  elbows: [Place],
) -> List<Place> {
  claim lost_only_islands(old edges, edges, weak)
  claim every place in result { weak.has(place) }

  // Nothing is dropped from the band's first or last row, where it could touch another band.
  claim every place: Place {
    if (old edges).holds(place) and not edges.holds(place) {
      (band.top + 1) * edges.stride() <= place < (band.bottom - 1) * edges.stride()
    }
  }

  // A weak pixel that reaches nothing but weak pixels and elbows is dropped or left in doubt.
  claim every island: List<Place> {
    if is_unsure_island(old edges, island, weak, elbows) {
      every place in island {
        if weak.has(place) and edges.holds(place) { result.has(place) }
      }
    }
  }

  if weak.is_empty() { return [] }

  var waiting = edges.blank_copy(), scratch = List<Place>()
  set_aside(edit edges, edit waiting, weak)
  set_aside(edit edges, edit waiting, elbows)
  spec sure = edges
  spec unsure = waiting
  for i, place in weak {
    invariant are_put_back(sure, unsure, edges, waiting)
    invariant every done in weak[..i] { not waiting.holds(done) or sure.is_clear_around(done) }
    invariant every island: List<Place> {
      if is_unsure_island(old edges, island, weak, elbows) {
        every other in island { not edges.holds(other) }
      }
    }

    if waiting.has(place) and edges.around(place) != 0 {
      prove every island: List<Place> {
        if is_unsure_island(old edges, island, weak, elbows) {
          is_island(waiting, island) and not island.has(place)
        }
      }

      put_back(edit edges, edit waiting, place, edit scratch)
    }
  }

  doubtful = waiting.members_of(weak)
  spec left = waiting
  (inner_start, inner_end) = (edges.row_start(band.top + 1), edges.row_start(band.bottom - 1))
  starts = doubtful.filter(place => not (inner_start <= place < inner_end)) + elbows
  for i, place in starts {
    invariant are_put_back(sure, unsure, edges, waiting)
    invariant every other: Place {
      if waiting.holds(other) { left.holds(other) and not starts[..i].has(other) }
    }

    if waiting.has(place) { put_back(edit edges, edit waiting, place, edit scratch) }
  }

  prove every place: Place {
    if waiting.holds(place) {
      weak.has(place) and inner_start <= place < inner_end and sure.is_clear_around(place)
    }
  }

  edges.members_of(doubtful)
}

spec fn is_unsure_island(edges: Bitmap, island: [Place], weak: [Place], elbows: [Place]) -> Bool {
  opaque

  is_island(edges, island) and every place in island { weak.has(place) or elbows.has(place) }
}

inline fn set_aside(edit edges: Bitmap, edit waiting: Bitmap, places: [Place]) {
  claim are_set_aside(old edges, old waiting, edges, waiting, places)

  for place in places {
    if edges.has(place) {
      edges.remove(place)
      waiting.add(place)
    }
  }
}

// Puts back a waiting pixel, with the others that connect to it.
inline fn put_back(
  edit edges: Bitmap,
  edit waiting: Bitmap,
  start: Place,
  edit scratch: List<Place>,
) {
  proved require waiting.holds(start)
  claim are_put_back(old edges, old waiting, edges, waiting) and not waiting.holds(start)
  claim every island: List<Place> {
    if is_island(old waiting, island) and not island.has(start) {
      every place in island { edges.holds(place) == (old edges).holds(place) }
    }
  }

  waiting.remove(start)
  scratch.clear()
  scratch.push(start)
  waiting.remove_connected(edit scratch)
  prove every island: List<Place> {
    if is_island(old waiting, island) and not island.has(start) {
      every place in scratch { not island.has(place) }
    }
  } by {
    flood_stays_off(old waiting, island, scratch, 1)
  }

  edges.add_all(scratch)
}
