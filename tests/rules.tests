// Rules 1 and 3 to 6 of NOTES.md, tried on generated pictures through the package's public names.

import outlines { Outlines, Picture }
import ./compare
import ./frames
import ./generators
import ./plain { Grid, Pixel }
import ./samples
import ./scenes { Scene }
import ./views

// Returns a grid with a 1 at each point of a chain.
fn drawn(scene: Scene, found: Outlines) -> Grid {
  var edges = Grid(scene.width, scene.height, (_, _) => 0)
  for chain in found.chains {
    for point in chain.points {
      expect 0 <= point.x < scene.width and 0 <= point.y < scene.height
      edges.set(point.x, point.y, 1)
    }
  }

  edges
}

test "a weak pixel is kept only when it connects to a strong one" (seed: u32) {
  scene = generators.any_scene(seed)
  found = outlines.find(scene.picture())
  edges = drawn(scene, found)
  strengths = plain.measure(plain.smooth(scene.grid()))
  expect edges.pixels().all(((x, y)) => strengths.at(x, y) >= found.thresholds.weak)

  strong = edges.pixels().filter(((x, y)) => strengths.at(x, y) >= found.thresholds.strong)
  expect plain.connected_to(edges, strong) == edges
}

// With the test above, this says that every crest reaches a strong one without crossing a bridge.
test "bridging only adds pixels at the free ends of outlines that were kept without it" (
  seed: u32,
) {
  scene = generators.any_scene(seed)
  kept = drawn(scene, outlines.find(scene.picture()))
  bridged = drawn(scene, outlines.find(scene.picture(), bridge_gaps: true))
  expect kept.pixels().all(((x, y)) => bridged.has(x, y))
  for (x, y) in bridged.pixels().filter(((i, j)) => not kept.has(i, j)) {
    expect kept.neighbors(x, y).any(((i, j)) => kept.neighbors(i, j).size <= 1)
    expect bridged.neighbors(x, y).size >= 2
  }
}

test "a bridge doesn't save a weak edge that stops a pixel short of a strong one" {
  (contrast, is_strong) = each((78, false), (98, true))
  regions = Scene(24, 24, (x, y) => if x < 12 { 0 } else if y < 12 { 240 } else { 240 - contrast })
  expect outlines.find(regions.picture()).junctions.is_empty()

  found = outlines.find(regions.picture(), bridge_gaps: true)
  expect 40 * contrast >= found.thresholds.weak
  expect (40 * contrast >= found.thresholds.strong) == is_strong
  expect (found.chains.size, found.junctions.size) == if is_strong { (3, 1) } else { (1, 0) }
}

test "brightening every pixel equally changes nothing" (seed: u32, lift: u8, bridge_gaps: Bool) {
  scene = generators.any_scene(seed)
  (dark, bright) = scene.dark_and_bright(lift)
  expect outlines.find(bright.picture(), bridge_gaps) == outlines.find(dark.picture(), bridge_gaps)
}

test "the chains match the plain version" (seed: u32, bridge_gaps: Bool) {
  scene = generators.any_scene(seed)
  expect compare.plain_outlines(outlines.find(scene.picture(), bridge_gaps))
    == plain.find(scene.grid(), bridge_gaps)
}

test "camera frames match the plain version" {
  scene = frames.frame(each(frames.Subject.all), 150, 100, 1)
  bridge_gaps = each(false, true)
  expect compare.plain_outlines(outlines.find(scene.picture(), bridge_gaps))
    == plain.find(scene.grid(), bridge_gaps)
}

test "empty and tiny pictures match the plain version" {
  scene = samples.tiles(each(0..7), each(0..7), 2, 2, 5)
  expect compare.plain_outlines(outlines.find(scene.picture())) == plain.find(scene.grid())
}

test "a picture with no pixels takes no time, however long its other side is" {
  (width, height) = each((0, 0x7fff_ffff), (0x7fff_ffff, 0))
  expect outlines.find(Picture([], width, height)) == outlines.find(Picture([], 0, 0))
}

test "an outline is one pixel wide, apart from its junctions" (seed: u32, bridge_gaps: Bool) {
  scene = generators.any_scene(seed)
  found = outlines.find(scene.picture(), bridge_gaps)
  edges = drawn(scene, found)
  elbows = edges.pixels().filter(((x, y)) => {
    (edges.has(x - 1, y) or edges.has(x + 1, y)) and (edges.has(x, y - 1) or edges.has(x, y + 1))
  })

  expect Set.of(compare.pixels(found.junctions)).has_all(Set.of(elbows))
}

test "each step of a chain is to a touching pixel, and none is lost or repeated" (
  seed: u32,
  bridge_gaps: Bool,
) {
  scene = generators.any_scene(seed)
  found = outlines.find(scene.picture(), bridge_gaps)
  var steps = List<(Pixel, Pixel)>()
  for chain in found.chains {
    points = compare.pixels(chain.points)
    for i in 1..points.size {
      steps.extend([(points[i - 1], points[i]), (points[i], points[i - 1])])
    }
  }

  edges = drawn(scene, found)
  links = edges.pixels().flat_map(from => plain.links(edges, from).map(to => (from, to)))
  expect steps.sorted() == links.sorted()
}

test "chains meet only at marked junctions, and loops are marked closed" (
  seed: u32,
  bridge_gaps: Bool,
) {
  scene = generators.any_scene(seed)
  found = outlines.find(scene.picture(), bridge_gaps)
  var visits = Map<outlines.Point, Int>()
  for chain in found.chains {
    (first, last) = (chain.points[0], chain.points[chain.points.size - 1])
    expect chain.is_closed == (chain.points.size > 1 and first == last)
    expect chain.starts_at_junction == found.junctions.has(first)
    expect chain.ends_at_junction == found.junctions.has(last)

    is_lone_loop = chain.is_closed and not chain.starts_at_junction
    for point in chain.points[Int(is_lone_loop)..] { visits.increment(point) }
  }

  expect visits.all((point, count) => count == 1 or found.junctions.has(point))
  expect found.junctions.all(point => visits.get(point) is some(3 | 4))
}

test "the bytes between rows are ignored" (seed: u32, padding: u8) {
  scene = generators.any_scene(seed)
  padded = Scene(scene.width + padding, scene.height, (x, y) => if x < scene.width {
    scene.at(x, y)
  } else {
    x * y % 256
  })

  view = Picture.with_stride(padded.pixels, scene.width, scene.height, padded.width)
  expect outlines.find(view) == outlines.find(scene.picture())
}

test "a part of a larger picture has the outlines of a copy of it" (seed: u32, bridge_gaps: Bool) {
  scene = if seed % 8 == 0 { generators.any_large_scene(seed) } else { generators.any_scene(seed) }
  view = views.any_view(scene, seed)
  expect outlines.find(view.picture(), bridge_gaps) == outlines.find(scene.picture(), bridge_gaps)
}

test "callers can compare points in reading order" {
  (first, second) = (outlines.Point { x: 9, y: 1 }, outlines.Point { x: 0, y: 2 })
  expect first.is_before(second) and not second.is_before(first) and not first.is_before(first)
}
