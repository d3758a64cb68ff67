// How pixels move between a band's edges and those that wait, and where a flood can go.

part of hysteresis

spec fn are_set_aside(
  had: Bitmap,
  waited: Bitmap,
  edges: Bitmap,
  waiting: Bitmap,
  places: [Place],
) -> Bool {
  every place: Place {
    edges.holds(place) == (had.holds(place) and not places.has(place))
      and waiting.holds(place) == (waited.holds(place) or (had.holds(place) and places.has(place)))
  }
}

// Whether some pixels that waited are back, and none that still waits touches them.
spec fn are_put_back(had: Bitmap, waited: Bitmap, edges: Bitmap, waiting: Bitmap) -> Bool {
  every place: Place {
    if waiting.holds(place) == waited.holds(place) {
      edges.holds(place) == had.holds(place)
    } else {
      waited.holds(place) and edges.holds(place) and waiting.is_clear_around(place)
    }
  }
}

// A flood that starts on an island stays on it.
proof fn flood_stays_on(edges: Bitmap, island: [Place], found: [Place], first: Int) {
  require is_island(edges, island), bitmap.spreads(edges.stride(), found, first)
  require every i, place in found {
    if i < first { island.has(place) } else { edges.holds(place) or island.has(place) }
  }

  claim every place in found { island.has(place) }
}

// One that starts elsewhere never reaches it.
proof fn flood_stays_off(edges: Bitmap, island: [Place], found: [Place], first: Int) {
  require is_island(edges, island), bitmap.spreads(edges.stride(), found, first)
  require every i, place in found { edges.holds(place) and (i >= first or not island.has(place)) }
  claim every place in found { not island.has(place) }
}
