// Uneven light, with and without a part under it. Shading is gentle if no two pixels that share a
// side differ by more than one gray level.

import outlines { Chain, Point }
import ./scenes { Scene }

fn expect_nothing(scene: Scene) {
  found = outlines.find(scene.picture(), bridge_gaps: each(false, true))
  expect found.chains.size == 0 and found.junctions.size == 0
}

// Expects one loop and nothing else, within a pixel of the disc's rim.
fn expect_disc(scene: Scene, cx: Int, cy: Int, radius: Int) {
  found = outlines.find(scene.picture(), bridge_gaps: each(false, true))
  expect found.chains.size == 1 and found.chains[0].is_closed and found.junctions.is_empty()
  for point in found.chains[0].points {
    expect (radius - 1).pow(2)
      <= (point.x - cx).pow(2) + (point.y - cy).pow(2)
      <= (radius + 1).pow(2)
  }
}

test "an empty table under uneven light has no outlines" {
  expect_nothing(scenes.lit_table(640, 480, 1000))
}

test "nor has it with a little noise" {
  expect_nothing(scenes.lit_table(640, 480, 1000).with_even_noise(2, 1))
}

test "nor has a smaller one, with milder light and a trace of noise" {
  expect_nothing(scenes.lit_table(320, 240, 500).with_even_noise(1, 1))
}

test "a pyramid of light on an even ground has no outlines" {
  expect_nothing(Scene(300, 300, (x, y) => max(100, 180 - (x - 150).abs() - (y - 150).abs())))
}

test "a faint part is all that's found on the table" {
  expect_disc(scenes.lit_table(640, 480, 1000).with_disc(100, 100, 20, -12), 100, 100, 20)
}

test "a bolder part is all that's found on the table, with a little noise" {
  scene = scenes.lit_table(640, 480, 1000).with_disc(100, 100, 20, -30).with_even_noise(2, 1)
  expect_disc(scene, 100, 100, 20)
}

test "a clean step of 8 levels is found" {
  step = Scene(20, 9, (x, _) => if x < 10 { 100 } else { 108 })
  expect outlines.find(step.picture(), bridge_gaps: each(false, true)).chains
    == [Chain { points: List.filled_by(9, y => Point { x: 9, y: i32(y) }) }]
}
