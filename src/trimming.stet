// The crests of a sharp corner's two sides often overshoot where they meet. That leaves a hair and
// a junction, and a loop with two junctions is no longer one chain. So hairs are trimmed off.
//
// Each junction is judged by the outlines as they were, so their order makes no difference.

import parallel
import ./bands { Band }
import ./bitmap { Bitmap, Place }
import ./linking
import ./neighbors { Neighbors }
import ./pictures { Point }

// Removes the hairs from outlines that are one pixel wide. They stay so, and each stays in one
// piece and keeps a strong pixel.
pub fn trim_hairs(edit edges: Bitmap, bands: [Band], is_strong: fn(Point) -> Bool) {
  parts = parallel.map(bands, band => {
    var going = List<Place>()
    for junction in junctions_in(edges, band) { list_hairs(edges, junction, is_strong, edit going) }
    going
  })

  for going in parts { edges.remove_all(going) }
}

simd fn junctions_in(edges: Bitmap, band: Band) -> List<Place> {
  var nodes =
    edges.places(band, start => edges.map_block(start, (_, window) => linking.nodes(window)))
  nodes.retain(node => neighbors.is_junction(neighbors.links(edges.around(node))))
  nodes
}

// Adds a junction's hairs to `going`, if an outline would still run through it.
fn list_hairs(
  edges: Bitmap,
  junction: Place,
  is_strong: fn(Point) -> Bool,
  edit going: List<Place>,
) {
  var hairs = List<Place>(), staying: Neighbors = 0
  neighbors.each_direction(neighbors.links(edges.around(junction)), direction => {
    first = edges.step(junction, direction)
    if end_of_hair(edges, junction, first) is some(last) {
      hairs.extend([first, last])
    } else {
      staying |= 1 << direction
    }
  })

  if hairs.is_empty() or staying.count_ones() < 2 { return }
  var branches = List<Place>()
  neighbors.each_direction(staying, direction => branches.push(edges.step(junction, direction)))

  // If it's left as a mere elbow, the junction has to go too. So the pixels beside it have to stay.
  if neighbors.is_elbow(staying) and not neighbors.is_junction(staying) {
    if branches.any(branch => is_elbow(edges, branch)) { return }
    hairs.push(junction)
  }

  // Otherwise a hair might be all that holds a weak outline.
  if branches.any(branch => is_strong(edges.point(branch))) { going.append(hairs) }
}

// Returns the last pixel of the branch that starts with `first`, if that's a hair. A hair has one
// or two pixels, and then ends, or curls back to a second junction that touches its own.
fn end_of_hair(edges: Bitmap, junction: Place, first: Place) -> Place? {
  var before = junction, last = first
  for _ in 0..2 {
    links = neighbors.links(edges.around(last))
    if links.count_ones() == 1 { return last }
    if neighbors.is_junction(links) { return none }

    ways = [links.trailing_zeros(), links.bit_width() - 1]
    next = edges.step(last, ways[Int(edges.step(last, ways[0]) == before)])
    if are_twins(edges, junction, next) { return last }
    (before, last) = (last, next)
  }

  none
}

// Whether `other` is a junction that touches this one, and both are sure to stay.
fn are_twins(edges: Bitmap, junction: Place, other: Place) -> Bool {
  edges.are_close(junction, other)
    and neighbors.is_junction(neighbors.links(edges.around(other)))
    and not is_elbow(edges, junction)
    and not is_elbow(edges, other)
}

fn is_elbow(edges: Bitmap, place: Place) -> Bool { neighbors.is_elbow(edges.around(place)) }
