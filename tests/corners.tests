// Rule 9: with bridging, a solid part with sharp corners has a closed chain around it.

import outlines { Point }
import ./compare
import ./parts
import ./scenes { Scene }

// Whether, with bridging, a closed chain has this area to within 3%.
fn has_loop_of(scene: Scene, area: F64) -> Bool {
  outlines.measure(scene.picture(), bridge_gaps: true).measures.any(chain => {
    chain.inside is some(inside) and (F64(inside.area) / 256.0 - area).abs() <= 0.03 * area
  })
}

fn sharp_triangle() -> Scene {
  scenes.polygon(40, 200, [(20.0, 20.0), (80.0, 15.0), (80.0, 45.0)])
}

test "a triangle with a corner of 27 degrees is measured" {
  expect has_loop_of(sharp_triangle(), 900.0)
}

test "without bridging, a triangle stays open at a corner of 27 degrees" {
  measured = outlines.measure(sharp_triangle().picture())
  [chain] = measured.outlines.chains else panic("there should be one chain")
  expect not chain.is_closed and measured.measures[0].inside is none
  expect chain.points[0] == Point { x: 22, y: 19 } and chain.points.last() == Point { x: 22, y: 22 }
  expect measured.outlines.junctions.is_empty()
}

test "a bridge of two pixels closes a triangle's corner of 27 degrees" {
  measured = outlines.measure(sharp_triangle().picture(), bridge_gaps: true)
  [chain] = measured.outlines.chains else panic("there should be one chain")
  expect chain.is_closed and measured.outlines.junctions.is_empty()

  var bridges = List<Point>()
  for k, point in chain.points {
    if measured.measures[0].points[k].is_bridge { bridges.push(point) }
  }

  expect compare.pixels(bridges).sorted() == [(21, 20), (21, 21)]
}

test "a triangle with a tip of 30 degrees or more is measured, however it's turned" {
  (tip, angle) = (F64(each(30, 45, 60)).to_radians(), F64(each(0..360)).to_radians())
  (x, y) = (50.0 - 25.0 * angle.cos(), 50.0 - 25.0 * angle.sin())
  ends =
    [angle - tip / 2.0, angle + tip / 2.0].map(way => (x + 50.0 * way.cos(), y + 50.0 * way.sin()))
  expect has_loop_of(scenes.polygon(40, 200, [(x, y), ends[0], ends[1]]), 1250.0 * tip.sin())
}

// A hair does harm too, since a loop with a junction at two corners is no longer one chain.
test "any solid part whose corners are all 30 degrees or more is measured" (seed: u32) {
  part = parts.any_part(each(parts.Shape.all), seed)
  expect has_loop_of(part.scene, part.area)
}

test "the points that bridging adds at a star's corners are marked, and no others" (seed: u32) {
  scene = parts.any_part(:star, seed).scene
  crests =
    Set.of(outlines.find(scene.picture()).chains.flat_map(chain => compare.pixels(chain.points)))
  bridged = outlines.measure(scene.picture(), bridge_gaps: true)
  for i, chain in bridged.outlines.chains {
    expect bridged.measures[i].points.map(point => point.is_bridge)
      == compare.pixels(chain.points).map(pixel => not crests.has(pixel))
  }
}
