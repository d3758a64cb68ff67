// Follows an outline from pixel to pixel. Each step waits for the last, so they are kept short.

import ./bitmap { Bitmap, Index }
import ./neighbors { Neighbors }
import ./pictures { Point }

// For each set of neighbors that has two links, the sum of the steps along them. One of them undoes
// the step that arrived, so adding the sum to that step gives the next.
pub type Turns { sums: [Turn; 512] }

type Turn = Int where -(1 << 33) <= it <= 1 << 33

// What `Turns` has for a node. No two steps add up to it.
const no_turn = 3

const turn_points = List.filled_by(512, around => {
  var sum = Point { x: 0, y: 0 }
  neighbors.each_way(neighbors.links(around), way => { sum = neighbors.step(sum, way) })
  if neighbors.is_node(neighbors.links(around)) { Point { x: no_turn, y: 0 } } else { sum }
})

pub simd fn Turns.new(edges: Bitmap) -> Turns {
  var sums = [Turn(0); 512]
  for around in 0..512 { sums[around] = edges.index_of(turn_points[around]) }
  Turns { sums }
}

// A whole picture's bitmap, as three lists in which a pixel's rows have the same offset. They start
// a byte early, so that the 32 bits at a pixel's offset include the one to its left.
type Rows { above: [u8], beside: [u8], below: [u8] }

inline fn rows_of(edges: Bitmap) -> Rows {
  below = edges.bytes[edges.origin + edges.row_size - 1..]
  Rows {
    above: edges.bytes[edges.origin - edges.row_size - 1..][..below.size],
    beside: edges.bytes[edges.origin - 1..][..below.size],
    below,
  }
}

// This is `Bitmap.around`, arranged so that as little as possible has to wait for the loads.
inline fn Rows.around(self, index: Index) -> Neighbors {
  (at, shift) = (index >> 3, index & 7)
  Int((@above.load_le32(at) >> (shift + 7)) & 0b000_000_111)
    | Int((@beside.load_le32(at) >> (shift + 4)) & 0b000_101_000)
    | Int((@below.load_le32(at) >> (shift + 1)) & 0b111_000_000)
}

pub proof fn a_walk_sees_the_true_neighbors(edges: Bitmap, index: Index) {
  claim if rows_of(edges) returns rows {
    if rows.around(index) returns around {
      every way in 0..9 {
        neighbors.includes(around, way)
          == (way != 4 and edges.holds(bitmap.neighbor(edges.stride(), index, way)))
      }
    }
  }
}

// A top comes before all of its neighbors in reading order.
inline fn is_top(around: Neighbors) -> Bool { (around & 0b000_001_111) == 0 }

// The stretch of outline that was walked last. A chain is copied from here, so that its own list is
// allocated once and at the right size.
pub type Trail {
  points: List<Point> = List.filled(256, Point { x: 0, y: 0 }),
  // The tops that it passed through are the first `top_count` of these.
  top_indexes: List<Index> = List.filled(256, 0),
  top_count: Int = 0,
  // How many points it has at the start of `points`, and how many more at the end.
  front: Int = 0,
  back: Int = 0,
}

pub fn Trail.new() -> Trail { Trail {} }

pub inline fn Trail.tops(self) -> [Index] { @top_indexes[..@top_count] }

// Returns the trail's points in order.
pub inline fn Trail.copy_points(self) -> List<Point> {
  var points = List<Point>()
  points.reserve_exact(@front + @back)
  points.extend(@points[..@front])
  if @back > 0 { points.extend(@points.last_items(@back)) }
  points
}

// Walks from `node` by way of `second`, as far as the next node. Returns the last two indexes.
pub simd fn Trail.walk_to_node(
  edit self,
  edges: Bitmap,
  turns: Turns,
  node: Size,
  second: Size,
) -> (Index, Index) {
  rows = rows_of(edges)
  loop {
    edit points = @points[..]
    edit tops = @top_indexes[..points.size]
    var before: Int = node, here: Int = second, top_count = 0
    points[0] = edges.point(node)
    for i in 1..points.size {
      around = rows.around(here)
      points[i] = edges.point(here)
      if turns.sums[around] == no_turn {
        (@front, @back, @top_count) = (i + 1, 0, top_count)
        return (before, here)
      }

      tops[top_count] = here
      top_count += Int(is_top(around))
      (before, here) = (here, (2 * here - before) + turns.sums[around])
    }

    @grow()
  }
}

// Walks both ways from `top`, and returns whether they meet, which leaves the loop in the trail.
// They stop early at a node, or at an index before `top`. Each step has to wait for the one before,
// so two walks take little more time than one.
pub simd fn Trail.walk_around(
  edit self,
  edges: Bitmap,
  turns: Turns,
  top: Size,
  first_ahead: Size,
  first_behind: Size,
) -> Bool {
  rows = rows_of(edges)
  loop {
    edit points = @points[..]
    edit tops = @top_indexes[..points.size]
    var ahead: Int = first_ahead, before_ahead: Int = top
    var behind: Int = first_behind, before_behind: Int = top
    var top_count = 0
    last = points.size - 1
    (points[0], points[last]) = (edges.point(top), edges.point(top))
    for i in 1..points.size / 2 {
      if ahead < top or behind < top { return @stop(top_count) }
      (around_ahead, around_behind) = (rows.around(ahead), rows.around(behind))
      (turn_ahead, turn_behind) = (turns.sums[around_ahead], turns.sums[around_behind])
      if turn_ahead == no_turn or turn_behind == no_turn { return @stop(top_count) }

      (points[i], points[last - i]) = (edges.point(ahead), edges.point(behind))
      tops[top_count] = ahead
      top_count += Int(is_top(around_ahead))
      tops[top_count] = behind
      top_count += Int(is_top(around_behind))

      // They may end on the same pixel, or on two that are linked.
      (before_ahead, ahead) = (ahead, (2 * ahead - before_ahead) + turn_ahead)
      if before_ahead == behind or ahead == behind {
        (@front, @back, @top_count) = (i + 1, i + Int(ahead == behind), top_count)
        return true
      }

      (before_behind, behind) = (behind, (2 * behind - before_behind) + turn_behind)
    }

    @grow()
  }
}

inline fn Trail.stop(edit self, top_count: Int) -> Bool {
  (@front, @back, @top_count) = (0, 0, top_count)
  false
}

// A walk that runs out of room starts again, but the next long one will fit.
fn Trail.grow(edit self) {
  @points = List.filled(4 * @points.size, Point { x: 0, y: 0 })
  @top_indexes = List.filled(@points.size, 0)
}
