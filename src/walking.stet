// Follows an outline from pixel to pixel. Most of the time for a busy picture is spent here.

import hint
import masks
import ./bitmap { Bitmap, Place }
import ./neighbors
import ./pictures { Point }

// For each set of neighbors that has two links, the sum of the steps along them. One of them undoes
// the step that arrived, so adding the sum to that step gives the next.
pub type Turns { sums: [Turn; 512] }

type Turn = Int where -(1 << 33) <= it <= 1 << 33

// What `Turns` has for a node. No two steps add up to it.
const no_turn = 3

const turn_points = List.filled_by(512, around => {
  var sum = Point { x: 0, y: 0 }
  neighbors.each_direction(neighbors.links(around), way => { sum = neighbors.step(sum, way) })
  if neighbors.is_node(neighbors.links(around)) { Point { x: no_turn, y: 0 } } else { sum }
})

pub simd fn Turns.new(edges: Bitmap) -> Turns {
  var sums = [Turn(0); 512]
  for around in 0..512 { sums[around] = edges.place(turn_points[around]) }
  Turns { sums }
}

// A walk keeps each place with this added, which makes it the number of the bit that its window
// starts at. That takes an addition off the path from one step to the next.
const bias = 7

// A whole picture's bitmap, as three lists in which a pixel's rows have the same index.
type Rows { above: [u8], beside: [u8], below: [u8] }

inline fn rows_of(edges: Bitmap) -> Rows {
  below = edges.bytes[edges.origin + edges.row_size - 1..]
  Rows {
    above: edges.bytes[edges.origin - edges.row_size - 1..][..below.size],
    beside: edges.bytes[edges.origin - 1..][..below.size],
    below,
  }
}

inline fn Rows.around(self, bit: Int) -> neighbors.Neighbors {
  (at, shift) = (bit >> 3, bit & 7)
  Int((@above.load_le32(at) >> shift) & 0b111)
    + 8 * Int((@beside.load_le32(at) >> shift) & 0b101)
    + 64 * Int((@below.load_le32(at) >> shift) & 0b111)
}

// The points are worked out for this many places at once.
const batch_size = 32

// The stretch of outline that was walked last, which is `places` from `start` up to `end`.
pub type Trail {
  places: List<Int> = List.filled(512, 0),
  start: Int = 0,
  end: Int = 0,
  // The same stretch, from index 0. A chain is copied from here, so it's allocated once.
  points: List<Point> = [],
}

pub fn Trail.new() -> Trail { Trail {} }

// Returns a place from the end of the trail, where 1 is the last.
pub inline fn Trail.from_end(self, count: Int) -> Place { @places[@end - count] - bias }

// Walks from `node` by way of `second`, as far as the next node.
pub inline fn Trail.walk_to_node(
  edit self,
  edges: Bitmap,
  turns: Turns,
  node: Place,
  second: Place,
) {
  loop {
    size = follow(edges, turns, node + bias, second + bias, edit @places[..@room()])
    if size > 0 {
      (@start, @end) = (0, size)
      return
    }

    @grow()
  }
}

// Walks both ways from `top`, and returns whether they meet. They stop early at a node, or at a
// place before `top`. Each step has to wait for the one before, so two walks take little more time
// than one.
pub inline fn Trail.walk_around(
  edit self,
  edges: Bitmap,
  turns: Turns,
  top: Place,
  ahead: Place,
  behind: Place,
) -> Bool {
  loop {
    middle = @room() / 2
    @places[middle] = top + bias
    (outcome, count) = follow_both(
      edges,
      turns,
      top + bias,
      ahead + bias,
      behind + bias,
      edit @places[..middle],
      edit @places[middle + 1..2 * middle + 1],
    )

    if outcome is not :out_of_room {
      (@start, @end) = (middle - count + Int(outcome is :met), middle + 1 + count)
      return outcome is not :stopped
    }

    @grow()
  }
}

// A batch may read past the end of the trail.
inline fn Trail.room(self) -> Int { @places.size - batch_size - 2 }

fn Trail.grow(edit self) { @places = List.filled(4 * @places.size, 0) }

// Returns how many places it wrote, or 0 if they don't fit.
simd fn follow(edges: Bitmap, turns: Turns, first: Size, second: Size, edit out: [Int]) -> Int {
  hint.no_inline()
  rows = rows_of(edges)
  var before = first, here: Int = second
  out[0] = first
  for i in 1..out.size {
    out[i] = here
    turn = turns.sums[rows.around(here)]
    if turn == no_turn { return i + 1 }
    (before, here) = (here, here + (here - before) + turn)
  }

  0
}

// Two walks that have `met` ended on the same pixel, and two that have `touched` on linked ones.
type Outcome = met | touched | stopped | out_of_room

// Fills `ahead_out` from its start and `behind_out` from its end, and returns how far it got.
simd fn follow_both(
  edges: Bitmap,
  turns: Turns,
  top: Size,
  first_ahead: Size,
  first_behind: Size,
  edit behind_out: [Int],
  edit ahead_out: [Int],
) -> (Outcome, Int) {
  require behind_out.size == ahead_out.size

  hint.no_inline()

  rows = rows_of(edges)
  var ahead: Int = first_ahead, behind: Int = first_behind, before_ahead = top, before_behind = top
  for i in 0..ahead_out.size {
    (ahead_out[i], behind_out[behind_out.size - 1 - i]) = (ahead, behind)
    if ahead < top or behind < top { return (:stopped, i + 1) }
    (ahead_turn, behind_turn) = (turns.sums[rows.around(ahead)], turns.sums[rows.around(behind)])
    if ahead_turn == no_turn or behind_turn == no_turn { return (:stopped, i + 1) }
    if ahead == behind { return (:met, i + 1) }

    (before_ahead, ahead) = (ahead, ahead + (ahead - before_ahead) + ahead_turn)
    if ahead == behind { return (:touched, i + 1) }
    (before_behind, behind) = (behind, behind + (behind - before_behind) + behind_turn)
  }

  (:out_of_room, 0)
}

// Works out the trail's points, and visits its tops, which come before the places on both sides.
pub inline fn Trail.finish(edit self, edges: Bitmap, visit_top: fn(Place)) {
  size = @end - @start
  if @points.size < size + batch_size {
    @points.grow_to(2 * size + batch_size, Point { x: 0, y: 0 })
  }

  for first in 0..size by batch_size {
    places = @places[@start + first..][..batch_size + 2]
    edit points = @points[first..][..batch_size]
    for k in 0..batch_size { points[k] = edges.point(places[k] -% bias) }

    tops = masks.bitmask_x32(k => places[k + 1] < min(places[k], places[k + 2]))
    inside = (u64(1) << (size - 2 - first).clamp(0, batch_size)) - 1
    bitmap.each_bit(tops & inside, k => visit_top(places[k + 1] - bias))
  }
}

// Returns the points of a finished walk to a node.
pub inline fn Trail.open_points(self) -> List<Point> { copy @points[..@end] }

// Returns the points of a finished walk around, from its top and back to it.
pub inline fn Trail.loop_points(self) -> List<Point> {
  (top, size) = (@room() / 2 - @start, @end - @start)
  var points = List<Point>()
  points.reserve_exact(size + 1)
  points.extend(@points[top..size])
  points.extend(@points[..top + 1])
  points
}
