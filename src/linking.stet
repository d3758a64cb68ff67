// Links the edge pixels into chains. A pixel with two links is in the middle of a chain. Any other
// is a node, where chains stop: a free end, or with three or more links a junction.

import ./bitmap { Bitmap }
import ./crests { Crest }
import ./neighbors { Direction, Neighbors, is_junction }
import ./pictures { Point }

// A stretch of outline, in which each point touches the next by a side or a corner. It has at least
// one point, and only its first and last can be junctions.
pub data Chain {
  points: List<Point>,
  // A closed chain comes back to where it began, and has that point again as its last.
  is_closed: Bool = false,
  starts_at_junction: Bool = false,
  ends_at_junction: Bool = false,
}

// Returns the chains and junctions of `edges`, which holds some of the points of `found`.
pub fn link(edges: Bitmap, found: [Crest]) -> (List<Chain>, List<Point>) {
  var chains = List<Chain>(), junctions = List<Point>()
  var tracer = Tracer { edges, unwalked: edges, trail: [] }
  for crest in found {
    start = crest.point
    if not tracer.unwalked.has(start) { continue }
    links = tracer.links(start)
    if not is_node(links) { continue }

    if links == 0 { chains.push(Chain { points: [start] }) }
    if is_junction(links) { junctions.push(start) }
    neighbors.each_direction(links, direction => {
      if not tracer.has_walked(start, direction) { chains.push(tracer.walk(start, direction)) }
    })
  }

  // All that's left is loops with no node on them.
  for crest in found {
    if not tracer.unwalked.has(crest.point) { continue }
    links = tracer.links(crest.point)
    if not is_node(links) { chains.push(tracer.walk(crest.point, clockwise(links))) }
  }

  (chains, junctions)
}

type Tracer {
  edges: read Bitmap,
  // The nodes, and the other pixels that no chain has passed through yet.
  unwalked: Bitmap,
  // A chain is gathered here, so that its own list is allocated once and at the right size.
  trail: List<Point>,
}

inline fn Tracer.links(self, point: Point) -> Neighbors { neighbors.links(@edges.around(point)) }

// Whether a chain already has this link of a node.
fn Tracer.has_walked(self, node: Point, direction: Direction) -> Bool {
  next = neighbors.step(node, direction)

  // A link between two nodes has no pixel to mark, but it was walked from the earlier of them.
  not @unwalked.has(next) or (is_node(@links(next)) and next.is_before(node))
}

// Follows the outline until it reaches a node, or comes back to `start`.
fn Tracer.walk(edit self, start: Point, first_step: Direction) -> Chain {
  var point = start, direction = first_step
  @trail.clear()
  @trail.push(start)
  loop {
    point = neighbors.step(point, direction)
    @trail.push(point)
    links = @links(point)
    if is_node(links) { break }
    @unwalked.remove(point)
    if point == start { break }
    direction = (links ^ (1 << neighbors.opposite(direction))).trailing_zeros()
  }

  Chain {
    points: @trail,
    is_closed: point == start,
    starts_at_junction: is_junction(@links(start)),
    ends_at_junction: is_junction(@links(point)),
  }
}

fn is_node(links: Neighbors) -> Bool { links.count_ones() != 2 }

// Returns the link that goes clockwise from a loop's first pixel in reading order. That pixel's
// links can only lead east or down.
fn clockwise(links: Neighbors) -> Direction {
  if (links & neighbors.east) != 0 { links.trailing_zeros() } else { links.bit_width() - 1 }
}
