// Keeps a weak pixel only when it connects to a strong one. It takes all the weak pixels out, and
// puts back those that it can reach. Most are decided within their band.

part proofs/hysteresis

import ./bands { Band }
import ./bitmap { Bitmap, Index, touch }

// Whether these pixels touch no others of `edges`. So a pixel connects to a strong one unless it's
// on an island of weak ones.
pub spec fn is_island(edges: Bitmap, island: [Index]) -> Bool {
  opaque

  every index in island {
    every other: Index {
      if edges.holds(other) and touch(edges.stride(), index, other) { island.has(other) }
    }
  }
}

// Whether nothing was added, and all that went was whole islands of weak pixels.
pub spec fn lost_only_islands(before: Bitmap, after: Bitmap, weak: [Index]) -> Bool {
  every index: Index {
    after.holds(index) == before.holds(index)
      or (before.holds(index) and weak.has(index) and after.is_clear_around(index))
  }
}

// Removes the weak pixels that don't connect to a strong one from `edges`. `weak` lists them all,
// and may also have some that aren't in `edges`.
pub fn drop_unconnected(edit edges: Bitmap, weak: [Index]) {
  claim lost_only_islands(old edges, edges, weak)

  // No island of weak pixels is left.
  claim every island: List<Index> {
    if is_island(old edges, island) and every index in island { weak.has(index) } {
      every index in island { not edges.holds(index) }
    }
  }

  present = edges.members_of(weak)
  edges.remove_all(present)

  spec strong = edges
  var kept = List<Index>(), holders = List<Index>()
  for i, index in present {
    invariant every other: Index {
      kept.has(other) == (present[..i].has(other) and not edges.is_clear_around(other))
    }

    if edges.around(index) != 0 { kept.push(index) }
  }

  // With the pixels that hold them taken out instead, the weak ones touch only each other. That
  // saves making a second bitmap as large as the picture.
  for i, index in kept {
    invariant bitmap.are_moved(strong, edges, [], holders)
    invariant every done in kept[..i] { edges.is_clear_around(done) }

    edges.remove_neighbors(index, edit holders)
  }

  spec held = kept
  edges.add_all(present)
  edges.remove_all(kept)
  spec flooded = edges
  edges.remove_connected(edit kept)
  proof flood_stays_on(flooded, present, kept, held.size)
  prove every island: List<Index> {
    if is_island(old edges, island) and every index in island { weak.has(index) } {
      every index in kept { not island.has(index) }
    }
  } by {
    flood_stays_off(old edges, island, kept, held.size)
  }

  edges.remove_all(present)
  edges.add_all(kept)
  edges.add_all(holders)
}

// Does the same to a band's own `edges`, and returns the weak pixels that it had to leave in doubt.
// Those reach a seam, or one of the `elbows` that thinning may yet remove. Thinning never splits an
// outline, so one that has any other strong pixel is sure to be kept.
pub simd fn drop_in_band(
  edit edges: Bitmap,
  band: Band,
  weak: [Index],
  elbows: [Index],
) -> List<Index> {
  claim lost_only_islands(old edges, edges, weak)
  claim every index in result { weak.has(index) }

  // Nothing is dropped from the band's first or last row, where it could touch another band.
  claim every index: Index {
    if (old edges).holds(index) and not edges.holds(index) {
      (band.top + 1) * edges.stride() <= index < (band.bottom - 1) * edges.stride()
    }
  }

  // A weak pixel that reaches nothing but weak pixels and elbows is dropped or left in doubt.
  claim every island: List<Index> {
    if is_unsure_island(old edges, island, weak, elbows) {
      every index in island {
        if weak.has(index) and edges.holds(index) { result.has(index) }
      }
    }
  }

  if weak.is_empty() { return [] }

  var waiting = edges.blank_copy(), scratch = List<Index>()
  set_aside(edit edges, edit waiting, weak)
  set_aside(edit edges, edit waiting, elbows)
  spec sure = edges
  spec unsure = waiting
  for i, index in weak {
    invariant are_put_back(sure, unsure, edges, waiting)
    invariant every done in weak[..i] { not waiting.holds(done) or sure.is_clear_around(done) }
    invariant every island: List<Index> {
      if is_unsure_island(old edges, island, weak, elbows) {
        every other in island { not edges.holds(other) }
      }
    }

    if waiting.has(index) and edges.around(index) != 0 {
      prove every island: List<Index> {
        if is_unsure_island(old edges, island, weak, elbows) {
          is_island(waiting, island) and not island.has(index)
        }
      }

      put_back(edit edges, edit waiting, index, edit scratch)
    }
  }

  doubtful = waiting.members_of(weak)
  spec left = waiting
  (inner_start, inner_end) = (edges.row_start(band.top + 1), edges.row_start(band.bottom - 1))
  starts = doubtful.filter(index => not (inner_start <= index < inner_end)) + elbows
  for i, index in starts {
    invariant are_put_back(sure, unsure, edges, waiting)
    invariant every other: Index {
      if waiting.holds(other) { left.holds(other) and not starts[..i].has(other) }
    }

    if waiting.has(index) { put_back(edit edges, edit waiting, index, edit scratch) }
  }

  prove every index: Index {
    if waiting.holds(index) {
      weak.has(index) and inner_start <= index < inner_end and sure.is_clear_around(index)
    }
  }

  edges.members_of(doubtful)
}

spec fn is_unsure_island(edges: Bitmap, island: [Index], weak: [Index], elbows: [Index]) -> Bool {
  opaque

  is_island(edges, island) and every index in island { weak.has(index) or elbows.has(index) }
}

inline fn set_aside(edit edges: Bitmap, edit waiting: Bitmap, indexes: [Index]) {
  claim are_set_aside(old edges, old waiting, edges, waiting, indexes)

  for index in indexes {
    if edges.has(index) {
      edges.remove(index)
      waiting.add(index)
    }
  }
}

// Puts back a waiting pixel, with the others that connect to it.
inline fn put_back(
  edit edges: Bitmap,
  edit waiting: Bitmap,
  start: Index,
  edit scratch: List<Index>,
) {
  proved require waiting.holds(start)
  claim are_put_back(old edges, old waiting, edges, waiting) and not waiting.holds(start)
  claim every island: List<Index> {
    if is_island(old waiting, island) and not island.has(start) {
      every index in island { edges.holds(index) == (old edges).holds(index) }
    }
  }

  waiting.remove(start)
  scratch.clear()
  scratch.push(start)
  waiting.remove_connected(edit scratch)
  prove every island: List<Index> {
    if is_island(old waiting, island) and not island.has(start) {
      every index in scratch { not island.has(index) }
    }
  } by {
    flood_stays_off(old waiting, island, scratch, 1)
  }

  edges.add_all(scratch)
}
