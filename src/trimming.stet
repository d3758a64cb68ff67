// The crests of a sharp corner's two sides often overshoot where they meet. That leaves a hair and
// a junction, and a loop with two junctions is no longer one chain. So hairs are trimmed off.
//
// Each junction is judged by the outlines as they were, so their order makes no difference.

import parallel
import ./bands { Band }
import ./bitmap { Bitmap, Index }
import ./linking
import ./neighbors { Neighbors }
import ./pictures { Point }
import ./thinning { is_elbow }

// Removes the hairs from outlines that are one pixel wide. They stay so, and each stays in one
// piece and keeps a strong pixel.
pub fn trim_hairs(edit edges: Bitmap, bands: [Band], is_strong: fn(Point) -> Bool) {
  for going in parallel.map(bands, band => pixels_to_trim(edges, band, is_strong)) {
    edges.remove_all(going)
  }
}

// Lists the pixels that go from the band's junctions. Some are listed twice.
simd fn pixels_to_trim(edges: Bitmap, band: Band, is_strong: fn(Point) -> Bool) -> List<Index> {
  nodes = edges.indexes(band, start => edges.map_block(start, (_, window) => linking.nodes(window)))
  var going = List<Index>(), branches = Branches {}
  for node in nodes {
    links = neighbors.links(edges.around(node))
    if not neighbors.is_junction(links) { continue }

    branches.look_at(edges, node, links)
    match judge(edges, branches, is_strong) {
      :keep_all => {}
      :trim_hairs => going.extend(branches.hairs)
      :trim_hairs_and_junction => {
        going.extend(branches.hairs)
        going.push(node)
      }
    }
  }

  going
}

// The branches of one junction: all the pixels of its hairs, and the first pixel of each other one.
// A band keeps one of these for all its junctions, so that they don't each allocate.
type Branches { hairs: List<Index> = [], others: List<Index> = [] }

inline fn Branches.look_at(edit self, edges: Bitmap, junction: Index, links: Neighbors) {
  @hairs.clear()
  @others.clear()
  neighbors.each_way(links, way => {
    first = edges.step(junction, way)
    if end_of_hair(edges, junction, first) is some(last) {
      @hairs.extend([first, last])
    } else {
      @others.push(first)
    }
  })
}

type Verdict = keep_all | trim_hairs | trim_hairs_and_junction

inline fn judge(edges: Bitmap, branches: Branches, is_strong: fn(Point) -> Bool) -> Verdict {
  others = branches.others

  // An outline has to run on through the junction.
  if branches.hairs.is_empty() or others.size < 2 { return :keep_all }

  // If that's left as a mere elbow, it has to go too. So the pixels beside it have to stay.
  leaves_elbow = others.size == 2 and edges.are_close(others[0], others[1])
  if leaves_elbow and others.any(other => is_elbow(edges, other)) { return :keep_all }

  // A hair stays if it might be all that holds a weak outline.
  if not others.any(other => is_strong(edges.point(other))) { return :keep_all }
  if leaves_elbow { :trim_hairs_and_junction } else { :trim_hairs }
}

// Returns the last pixel of the branch that starts with `first`, if that's a hair. A hair has one
// or two pixels, and then ends in the open, or curls back to a second junction that touches its
// own.
inline fn end_of_hair(edges: Bitmap, junction: Index, first: Index) -> Index? {
  var before = junction, last = first
  for _ in 0..2 {
    links = neighbors.links(edges.around(last))
    if links.count_ones() == 1 {
      return if last != first and leads_on(edges, junction, last) { none } else { last }
    }

    if neighbors.is_junction(links) { return none }

    next = pixel_after(edges, before, last, links)
    if are_twins(edges, junction, next) { return last }
    (before, last) = (last, next)
  }

  none
}

// `here` has just two `links`, and one leads back to `before`. Returns where the other leads.
inline fn pixel_after(edges: Bitmap, before: Index, here: Index, links: Neighbors) -> Index {
  (first_way, last_way) = (links.trailing_zeros(), links.bit_width() - 1)
  edges.step(here, if edges.step(here, first_way) == before { last_way } else { first_way })
}

// Whether there's an outline within two pixels of a branch's end, and four from its junction. Then
// the branch is a real edge that stops just short, as in fine checks.
inline fn leads_on(edges: Bitmap, junction: Index, end: Index) -> Bool {
  (from, to) = (edges.point(junction), edges.point(end))
  for y in max(Int(to.y) - 2, edges.band.top)..min(Int(to.y) + 3, edges.band.bottom) {
    for x in max(Int(to.x) - 2, 0)..min(Int(to.x) + 3, edges.width) {
      is_far = max((x - from.x).abs(), (y - from.y).abs()) == 4
      if is_far and edges.has(edges.row_start(y) + x) { return true }
    }
  }

  false
}

// Whether `other` is a junction that touches this one, and both are sure to stay.
inline fn are_twins(edges: Bitmap, junction: Index, other: Index) -> Bool {
  edges.are_close(junction, other)
    and neighbors.is_junction(neighbors.links(edges.around(other)))
    and not is_elbow(edges, junction)
    and not is_elbow(edges, other)
}
