// Where a faint edge runs into a bolder one, the bold one's flank can hide the last pixel of its
// crest. At a sharp corner, the crests of the two sides can stop up to two pixels apart. Bridging
// fills such gaps, for callers who ask for it.
//
// The free ends are tried in reading order, and one bridge can change what a later end does. So a
// band guesses the bridges just above it, and is done again if that guess turns out to be wrong.

import parallel
import ./bands { Band }
import ./bitmap { Bitmap, Index, Window }
import ./neighbors { Neighbors, Way }
import ./pictures { Point }

// An end's bridge depends on the pixels this far from it.
const reach = 4

// How many rows above a band have ends whose bridges are within reach of the band's own ends.
const seam_rows = reach + 2

// A guess starts this many rows above its band, which nearly always makes it right.
const lead_rows = 2 * seam_rows

// A bridge of two pixels is listed once for each.
data Bridge { end: Index, gap: Index }

// `ends` has the band's pixels that are free ends or could become so. `bridges` starts above it.
type Guess { ends: List<Index>, bridges: List<Bridge> }

// Joins each free end to another by one or two pixels, or else to any outline by one, if it can. It
// tells `on_bridge` of each pixel that it adds.
pub fn bridge_gaps(edit edges: Bitmap, bands: [Band], on_bridge: fn(Point)) {
  // Whatever the guesses were, no pixel of an outline is lost.
  claim edges.has_all_of(old edges)

  guesses = parallel.map(bands, band => guess_band(edges, band))

  var built = List<Bridge>()
  for i, guess in guesses {
    (seam, top) = (edges.row_start(bands[i].top - seam_rows), edges.row_start(bands[i].top))
    own = from_ends_after(guess.bridges, top)
    assumed = from_ends_after(guess.bridges[..guess.bridges.size - own.size], seam)
    if assumed == from_ends_after(built, seam) {
      edges.add_all(own.map(bridge => bridge.gap))
      built.extend(own)
    } else {
      built.append(bridge_ends(edit edges, guess.ends))
    }
  }

  for bridge in built { on_bridge(edges.point(bridge.gap)) }
}

// Returns the bridges whose ends are at or after `first`.
fn from_ends_after(bridges: [Bridge], first: Index) -> [Bridge] {
  bridges[bridges.partition_point(bridge => bridge.end < first)..]
}

simd fn guess_band(edges: Bitmap, band: Band) -> Guess {
  searched = Band { top: max(band.top - lead_rows, 0), bottom: band.bottom }
  var ends = edges.indexes(searched, start => edges.map_block(start, (_, window) => loose(window)))
  if ends.is_empty() { return Guess { ends, bridges: [] } }

  var nearby = edges.copy_of(searched.widened(reach, edges.band.bottom))
  bridges = bridge_ends(edit nearby, ends)
  ends.retain(end => end >= edges.row_start(band.top))
  Guess { ends, bridges }
}

// Returns the pixels that have fewer than two neighbors.
inline fn loose(window: Window) -> u64 {
  claim every k in 0..64 {
    has_bit(result, k) == (has_bit(window.here, k) and window.around(k).count_ones() < 2)
  }

  (above, two_above) = one_and_two(window.north_west, window.north, window.north_east)
  (below, two_below) = one_and_two(window.south_west, window.south, window.south_east)
  (_, two_apart) = one_and_two(above, below, window.west | window.east)
  window.here & ~(two_above | two_below | two_apart | (window.west & window.east))
}

// Returns the bits that are set in at least one of three words, and in at least two.
inline fn one_and_two(a: u64, b: u64, c: u64) -> (u64, u64) { (a | b | c, (a & b) | (c & (a | b))) }

// Bridges those of `ends` that are free when their turn comes.
simd fn bridge_ends(edit edges: Bitmap, ends: [Index]) -> List<Bridge> {
  claim edges.has_all_of(old edges)

  var bridges = List<Bridge>()
  for end in ends {
    around = edges.around(end)
    if around.count_ones() != 1 { continue }

    // Joining two ends comes first, since it makes no junction, which would split a loop.
    ways = ways_ahead(around)
    if bridge_to_end(edit edges, end, ways) is some((first, last)) {
      bridges.push(Bridge { end, gap: first })
      if last != first { bridges.push(Bridge { end, gap: last }) }
    } else if bridge_to_side(edit edges, end, ways) is some(gap) {
      bridges.push(Bridge { end, gap })
    }
  }

  bridges
}

// Returns the ways to go on from a free end that has this one neighbor.
inline fn ways_ahead(around: Neighbors) -> [Way; 3] {
  proved require around.count_ones() == 1 and not neighbors.includes(around, 4)
  claim every way in result { way != 4 and not neighbors.includes(around, way) }

  ahead[neighbors.opposite(around.trailing_zeros())]
}

// For each heading, the way straight on, and then the two that are next to it. 4 isn't a heading.
const ahead: [[Way; 3]; 9] = [
  [0, 1, 3],
  [1, 0, 2],
  [2, 1, 5],
  [3, 0, 6],
  [4, 4, 4],
  [5, 2, 8],
  [6, 3, 7],
  [7, 6, 8],
  [8, 5, 7],
]

// Joins a free end to another, if it can. Returns the first and last pixels that it added.
inline fn bridge_to_end(edit edges: Bitmap, end: Index, ways: [Way; 3]) -> (Index, Index)? {
  claim edges.has_all_of(old edges)
  claim if result is none { (old edges).has_all_of(edges) }

  (first, last) = try path_to_other_end(edges, end, ways)
  edges.add(first)
  edges.add(last)
  (first, last)
}

// Returns the first and last pixels of the shortest path from a free end to another. It has one or
// two, and they touch no other pixel of an outline.
inline fn path_to_other_end(edges: Bitmap, end: Index, ways: [Way; 3]) -> (Index, Index)? {
  var found: (Index, Index)? = none
  for way in ways {
    first = edges.step(end, way)
    if not edges.is_inside(first) { continue }

    others = edges.around(first) & ~(1 << neighbors.opposite(way))
    if is_other_end(edges, end, first, others) { return (first, first) }
    if others != 0 or found is not none { continue }

    for onward in 0..9 {
      last = edges.step(first, onward)
      if last != end
          and edges.is_inside(last)
          and is_other_end(edges, end, last, edges.around(last)) {
        found = (first, last)
        break
      }
    }
  }

  found
}

// Whether `touched`, around `gap`, is just one pixel, and that's a free end that's clear of `end`.
inline fn is_other_end(edges: Bitmap, end: Index, gap: Index, touched: Neighbors) -> Bool {
  if touched.count_ones() != 1 { return false }
  other = edges.step(gap, touched.trailing_zeros())
  edges.around(other).count_ones() == 1 and not edges.are_close(other, end)
}

// Joins a free end to the side of an outline, if it can. Returns the one pixel that it added.
inline fn bridge_to_side(edit edges: Bitmap, end: Index, ways: [Way; 3]) -> Index? {
  // A gap that's tried may be emptied again, so it has to start empty.
  proved require every way in ways { not edges.holds(bitmap.neighbor(edges.stride(), end, way)) }
  claim edges.has_all_of(old edges)

  for way in ways {
    gap = edges.step(end, way)
    if edges.is_inside(gap) and try_bridge(edit edges, gap) { return gap }
  }

  none
}

// Adds `gap` if it touches more than the free end, and leaves the outline one pixel wide.
inline fn try_bridge(edit edges: Bitmap, gap: Index) -> Bool {
  spec touching = (old edges).neighborhood(gap)

  claim every index: Index {
    index == gap or edges.holds(index) == (old edges).holds(index)
  }

  claim if result {
    edges.holds(gap) and touching.count_ones() >= 2 and not neighbors.is_elbow(touching)
  }

  claim result or (old edges).holds(gap) or not edges.holds(gap)

  touched = edges.around(gap)
  if touched.count_ones() < 2 or neighbors.is_elbow(touched) { return false }

  edges.add(gap)
  var is_thin = true
  neighbors.each_way(touched, way => {
    around = edges.around(edges.step(gap, way))
    if neighbors.is_elbow(around) and not neighbors.is_junction(neighbors.links(around)) {
      is_thin = false
    }
  })

  if not is_thin { edges.remove(gap) }
  is_thin
}
