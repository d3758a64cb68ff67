// How pixels move between a band's edges and those that wait, and where a flood can go.

part of hysteresis

spec fn are_set_aside(
  had: Bitmap,
  waited: Bitmap,
  edges: Bitmap,
  waiting: Bitmap,
  indexes: [Index],
) -> Bool {
  every index: Index {
    edges.holds(index) == (had.holds(index) and not indexes.has(index))
      and waiting.holds(index) == (waited.holds(index) or (had.holds(index) and indexes.has(index)))
  }
}

// Whether some pixels that waited are back, and none that still waits touches them.
spec fn are_put_back(had: Bitmap, waited: Bitmap, edges: Bitmap, waiting: Bitmap) -> Bool {
  every index: Index {
    if waiting.holds(index) == waited.holds(index) {
      edges.holds(index) == had.holds(index)
    } else {
      waited.holds(index) and edges.holds(index) and waiting.is_clear_around(index)
    }
  }
}

// A flood that starts on an island stays on it.
proof fn flood_stays_on(edges: Bitmap, island: [Index], found: [Index], first: Int) {
  require is_island(edges, island), bitmap.spreads(edges.stride(), found, first)
  require every i, index in found {
    if i < first { island.has(index) } else { edges.holds(index) or island.has(index) }
  }

  claim every index in found { island.has(index) }
}

// One that starts elsewhere never reaches it.
proof fn flood_stays_off(edges: Bitmap, island: [Index], found: [Index], first: Int) {
  require is_island(edges, island), bitmap.spreads(edges.stride(), found, first)
  require every i, index in found { edges.holds(index) and (i >= first or not island.has(index)) }
  claim every index in found { not island.has(index) }
}
