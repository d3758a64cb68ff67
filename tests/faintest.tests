// Pictures in which the caller says how faint an edge is wanted. Noise can by rare chance look like
// an edge, so the tests that add it have fixed seeds.

import outlines { Chain, Contrast, Measured, Place, Point, Thresholds }
import random
import ./rims { is_around }
import ./samples
import ./scenes { Scene }

fn chains_in(scene: Scene, faintest: Contrast?) -> List<Chain> {
  outlines.find(scene.picture(), faintest: faintest).chains
}

fn disc_share(x: Int, y: Int, cx: Int, cy: Int, radius: Int) -> F64 {
  scenes.coverage(x, y, (u, v) => (u - F64(cx)).hypot(v - F64(cy)) - F64(radius))
}

test "a faint disc beside a bold one is found only if it's asked for" {
  scene = samples.bold_and_faint_discs()
  for faintest in [none, some(Contrast(60))] {
    chains = chains_in(scene, faintest)
    expect chains.size == 1 and is_around(chains[0], 50, 50, 30, tolerance: 1.5)
  }

  chains = chains_in(scene, 40)
  expect chains.size == 2
    and is_around(chains[0], 50, 50, 30, tolerance: 1.5)
    and is_around(chains[1], 150, 50, 30, tolerance: 1.5)
}

test "asking for a faint disc measures it, and doesn't change a bold one's measures" {
  scene = samples.bold_and_faint_discs()
  [bold, faint] = outlines.measure(scene.picture(), faintest: 40).measures else panic("it has two")
  inside = faint.inside else panic("it's closed")
  expect inside.is_brighter
  expect F64(inside.center.x - 256 * 150).hypot(F64(inside.center.y - 256 * 50)) <= 0.05 * 256.0
  expect outlines.measure(scene.picture()).measures == [bold]
}

test "a step of 30 is found with 30 and left out with 45, at every angle" {
  angle = F64(each(0..360)).to_radians()
  step =
    scenes.drawn(48, 40, 70, (x, y) => 0.3 - (x - 24.0) * angle.cos() - (y - 24.0) * angle.sin())
  expect chains_in(step, 30).size == 1 and chains_in(step, 45).is_empty()
}

test "the last of six discs under fading light is found if it's asked for" {
  scene = scenes.photo(480, 80, 2, 1, (x, y) => {
    (40.0 + 200.0 * disc_share(x, y, x / 80 * 80 + 40, 40, 25)) * (1.0 - F64(x) / 560.0)
  })

  (faintest, count) = each((none, 5), (some(Contrast(25)), 6))
  chains = chains_in(scene, faintest)
  expect chains.size == count
  for i in 0..count {
    expect chains.any(chain => is_around(chain, 80 * i + 40, 40, 25, tolerance: 1.5))
  }
}

// A frame of 320 by 240 whose noise has a deviation of 8, and is then blurred as a color camera's
// is.
fn with_blurred_noise(light: fn(Int, Int) -> F64) -> Scene {
  var rng = random.new(1)
  noise = List.filled_by(322 * 242, _ => 8.0 * rng.normal())
  weights = [0.25, 0.5, 0.25]
  scenes.clean_photo(320, 240, (x, y) => {
    var level = light(x, y)
    for j in 0..3 {
      for i in 0..3 {
        level += weights[i] * weights[j] * noise[(y + j) * 322 + x + i]
      }
    }

    level
  })
}

test "blurred noise has hundreds of chains, and none with 50" {
  empty = with_blurred_noise((_, _) => 128.0)
  expect chains_in(empty, none).size >= 200 and chains_in(empty, 50).is_empty()
}

test "a disc of 60 is all that's found in blurred noise, with 50" {
  chains =
    chains_in(with_blurred_noise((x, y) => 128.0 + 60.0 * disc_share(x, y, 160, 120, 50)), 50)
  expect chains.size == 1 and is_around(chains[0], 160, 120, 50, tolerance: 1.5)
}

test "a fading step is followed past the number, but not down to a quarter of it" {
  fading = Scene(64, 100, (x, y) => if x < 32 { 50 } else { 150 - y })
  [chain] = chains_in(fading, 60) else panic("it has one chain")
  expect chain
    == Chain { points: List.filled_by(chain.points.size, y => Point { x: 31, y: i32(y) }) }
  expect 60 <= chain.points.size - 1 <= 84
}

test "with 255, a step from black to white is found, and one of 160 isn't" {
  expect chains_in(Scene(32, 32, (x, _) => if x < 16 { 0 } else { 255 }), 255)
    == [Chain { points: List.filled_by(32, y => Point { x: 15, y: i32(y) }) }]
  expect chains_in(Scene(32, 32, (x, _) => if x < 16 { 40 } else { 200 }), 255).is_empty()
}

type Marks = bars | checks | dots | hairlines | soft_hairlines

// The level of bold, clean marks, at a spot that's been turned to their angle.
fn Marks.level(self, along: F64, across: F64) -> Int {
  off_line = (along % 12.0 - 6.0).abs()
  cover = match self {
    :bars => F64(Int(along % 16.0 < 8.0))
    :checks => F64(Int((along % 4.0 < 2.0) != (across % 4.0 < 2.0)))
    :dots => F64(Int(along % 6.0 < 1.0 and across % 6.0 < 1.0))
    :hairlines => F64(Int(off_line < 0.4))
    :soft_hairlines => max(1.0 - off_line, 0.0)
  }

  (255.0 * cover).round().to_int_clamped(0, 255)
}

// With no number, these raise the split, the background or what's taken for noise.
test "bold, clean marks don't hide a faint step, though they fill most of the picture" {
  (marks, angle, contrast) = (each(Marks.all), F64(each(0, 20, 43, 45)).to_radians(), each(8, 40))
  scene = Scene(200, 40, (x, y) => {
    if x >= 180 {
      return if x < 188 { 100 } else { 100 + contrast }
    }

    along = F64(x) * angle.cos() + F64(y) * angle.sin()
    marks.level(along, 300.0 + F64(y) * angle.cos() - F64(x) * angle.sin())
  })

  step = Chain { points: List.filled_by(40, y => Point { x: 187, y: i32(y) }) }
  expect chains_in(scene, contrast).has(step)
}

test "a line that's one pixel wide counts for half of its contrast" {
  line = Scene(32, 32, (x, _) => if x == 16 { 100 } else { 0 })
  expect chains_in(line, 50).size == 2 and chains_in(line, 75).is_empty()
}

// Lists the centers of the closed chains.
fn centers(measured: Measured) -> List<Place> {
  measured.measures.filter_map(chain => chain.inside?.center)
}

test "dither over most of a picture hides a bold disc, unless it's asked for" {
  ground = Scene(320, 240, (x, y) => if x < 192 { samples.dither(x, y) } else { 200 })
  (scene, bridge_gaps) = (ground.with_disc(256, 120, 40, -180), each(false, true))
  unasked = outlines.find(scene.picture(), bridge_gaps)
  expect unasked.chains.is_empty() and unasked.junctions.is_empty()

  asked = outlines.measure(scene.picture(), bridge_gaps, faintest: 100)
  expect asked.outlines.thresholds == Thresholds { weak: 1600, strong: 3200 }
  expect rims.loops_around(asked.outlines.chains, 256, 120, 40, tolerance: 1.5) == 1
  expect centers(asked).has(Place { x: 65_536, y: 30_720 }) and asked.outlines.junctions.is_empty()
}

test "narrow bars hide a disc with three fifths of their contrast, unless it's asked for" {
  bars = Scene(400, 100, (x, _) => if x < 320 and x / 4 % 2 == 1 { 230 } else { 30 })
  (scene, bridge_gaps) = (bars.with_disc(360, 50, 25, 120), each(false, true))
  unasked = outlines.find(scene.picture(), bridge_gaps)
  expect unasked.chains.size == 80 and unasked.junctions.is_empty()
  expect unasked.chains.all(
    chain => not chain.is_closed and chain.points.all(point => point.x < 320)
  )

  asked = outlines.measure(scene.picture(), bridge_gaps, faintest: 100)
  expect asked.outlines.chains.size == 81 and asked.outlines.junctions.is_empty()
  expect is_around(asked.outlines.chains[80], 360, 50, 25, tolerance: 1.5)
  expect centers(asked) == [Place { x: 92_160, y: 12_800 }]
}

test "a step of just the number is lost where shading runs against it" {
  slope = each(0, 1)
  step = Scene(64, 32, (x, _) => (if x < 32 { 150 } else { 165 }) - slope * x)
  found = outlines.find(step.picture(), bridge_gaps: each(false, true), faintest: 15)
  expect found.thresholds == Thresholds { weak: 240, strong: 480 } and found.junctions.is_empty()
  if slope == 0 {
    expect found.chains == [Chain { points: List.filled_by(32, y => Point { x: 31, y: i32(y) }) }]
  } else {
    expect found.chains.is_empty()
  }
}
