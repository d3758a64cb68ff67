// Links the edge pixels into chains. A pixel with two links is in the middle of a chain. Any other
// is a node, where chains stop: a free end, or with three or more links a junction.
//
// Each band traces the chains that start in it, and follows them wherever they go.

import parallel
import ./bands { Band }
import ./bitmap { Bitmap, Index, Window }
import ./neighbors { Neighbors, Way, is_junction }
import ./pictures { Point }
import ./walking { Trail, Turns }

// A stretch of outline, in which each point touches the next by a side or a corner. It has at least
// one point, and only its first and last can be junctions.
pub data Chain {
  points: List<Point>,
  // A closed chain comes back to where it began, and has that point again as its last.
  is_closed: Bool = false,
  starts_at_junction: Bool = false,
  ends_at_junction: Bool = false,
}

// Returns the chains and junctions of `edges`.
pub fn link(take edges: Bitmap, bands: [Band]) -> (List<Chain>, List<Point>) {
  turns = Turns(edges)
  var parts = parallel.map(bands, band => trace(edges, turns, band))

  // The most memory is in use while the parts are joined, so the bitmap is freed first.
  _ = take edges

  var chains = List<Chain>(), junctions = List<Point>()
  chains.reserve_exact(parts.sum(part => part.from_nodes.size + part.loops.size))
  junctions.reserve_exact(parts.sum(part => part.junctions.size))
  for edit part in parts {
    chains.append(part.from_nodes.take())
    junctions.extend(part.junctions)
  }

  for edit part in parts { chains.append(part.loops.take()) }
  (chains, junctions)
}

// What starts in one band.
type Traced { from_nodes: List<Chain> = [], loops: List<Chain> = [], junctions: List<Point> = [] }

simd fn trace(edges: Bitmap, turns: Turns, band: Band) -> Traced {
  var tracer = Tracer {
    edges,
    turns,
    first: edges.row_start(band.top),
    end: edges.row_start(band.bottom),
    walked: Bitmap.for_band(edges.width, band),
  }

  edges.search(
    band,
    edit tracer,
    (_, start) => edges.map_block(start, (_, window) => nodes(window)),
    (edit state, node) => state.trace_node(node),
  )

  // A loop with no node starts at its first pixel in reading order, which must be a top.
  edges.search(
    band,
    edit tracer,
    (state, start) => {
      walked = state.walked.block(start)
      edges.map_block(start, (k, window) => tops(window) & ~walked[k])
    },
    (edit state, top) => {
      if not state.walked.has(top) { state.trace_loop(top) }
    },
  )

  take tracer.traced
}

// Returns the pixels that don't have exactly two links. A side and the diagonal after it are never
// both linked, so each quarter of the way around has one link at most.
pub inline fn nodes(window: Window) -> u64 {
  claim every k in 0..64 {
    has_bit(result, k)
      == (has_bit(window.here, k) and neighbors.links_of(window.around(k)).count_ones() != 2)
  }

  a = window.north | (window.north_east & ~window.east)
  b = window.east | (window.south_east & ~window.south)
  c = window.south | (window.south_west & ~window.west)
  d = window.west | (window.north_west & ~window.north)
  has_two = ((a ^ b) & (c ^ d)) | (~(a ^ b) & ~(c ^ d) & (a ^ c))
  prove every k in 0..64 {
    has_bit(has_two, k) == (neighbors.links_of(window.around(k)).count_ones() == 2)
  } by {
    count = Int(has_bit(a, k)) + Int(has_bit(b, k)) + Int(has_bit(c, k)) + Int(has_bit(d, k))
    prove has_bit(has_two, k) == (count == 2) by bits
    prove count == neighbors.links_of(window.around(k)).count_ones() by bits
  }

  window.here & ~has_two
}

// Returns the pixels that come before all of their neighbors in reading order.
inline fn tops(window: Window) -> u64 {
  claim every k in 0..64 {
    has_bit(result, k) == (has_bit(window.here, k) and (window.around(k) & 0b000_001_111) == 0)
  }

  window.here & ~(window.north_west | window.north | window.north_east | window.west)
}

type Tracer {
  edges: read Bitmap,
  turns: read Turns,
  // The band's first index, and the one after its last.
  first: Index,
  end: Index,
  // The band's pixels that needn't be started from. This only saves time.
  walked: Bitmap,
  trail: Trail = Trail(),
  traced: Traced = Traced {},
}

inline fn Tracer.links(self, index: Index) -> Neighbors { neighbors.links(@edges.around(index)) }

inline fn Tracer.is_in_band(self, index: Index) -> Bool { @first <= index < @end }

// Adds the chains that start at a node. A chain starts from whichever of its ends is first.
inline fn Tracer.trace_node(edit self, node: Index) {
  (links, point) = (@links(node), @edges.point(node))
  if links == 0 { @traced.from_nodes.push(Chain { points: [point] }) }
  if is_junction(links) { @traced.junctions.push(point) }
  @walked.add(node)

  neighbors.each_way(links, way => {
    second = @edges.step(node, way)
    if @is_in_band(second) and @walked.has(second) { return }

    (before_last, last) = @trail.walk_to_node(@edges, @turns, node, second)
    @mark_tops()
    if (last, before_last) < (node, second) { return }
    if @is_in_band(before_last) { @walked.add(before_last) }
    @traced.from_nodes.push(Chain {
      points: @trail.copy_points(),
      is_closed: last == node,
      starts_at_junction: is_junction(links),
      ends_at_junction: is_junction(@links(last)),
    })
  })
}

// Adds the loop that starts at a top, unless it's on a chain that starts somewhere earlier.
inline fn Tracer.trace_loop(edit self, top: Index) {
  links = @links(top)
  forward = clockwise(links)
  backward = (links ^ (1 << forward)).trailing_zeros()
  (ahead, behind) = (@edges.step(top, forward), @edges.step(top, backward))
  is_loop = @trail.walk_around(@edges, @turns, top, ahead, behind)
  @mark_tops()
  if is_loop {
    @traced.loops.push(Chain { points: @trail.copy_points(), is_closed: true })
  }
}

inline fn Tracer.mark_tops(edit self) {
  for top in @trail.tops() {
    if @is_in_band(top) { @walked.add(top) }
  }
}

// Returns the link that goes clockwise from a loop's first pixel in reading order. That pixel's
// links can only lead east or down.
fn clockwise(links: Neighbors) -> Way {
  if (links & neighbors.east) != 0 { links.trailing_zeros() } else { links.bit_width() - 1 }
}
