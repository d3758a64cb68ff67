import ../tests/plain
import ../tests/scenes { Scene }

test "a clean step has one crest in each row, on the pixel before it" {
  step = Scene(70, 3, (x, _) => if x < 64 { 10 } else { 110 })
  expect find(step.picture(), 1, (_, _) => {})
    == List.filled_by(3, y => Crest { point: Point { x: 63, y: i32(y) }, strength: 4000 })
}

test "a crest is kept at the floor, and not below it" {
  step = Scene(1, 12, (_, y) => if y < 6 { 110 } else { 10 })
  expect find(step.picture(), 4000, (_, _) => {}).size == 1
  expect find(step.picture(), 4001, (_, _) => {}).is_empty()
}

test "strengths and crests match the plain version" (seed: u32) {
  scene = scenes.any_scene(seed)
  var strengths = List<Int>(), crests = List.filled(scene.pixels.size, 0)
  found = find(scene.picture(), 1, (_, row) => strengths.append(row.map(strength => Int(strength))))
  for crest in found {
    crests[crest.point.y * scene.width + crest.point.x] = crest.strength
  }

  smoothed = plain.smooth(scene.grid())
  expected = plain.measure(smoothed)
  expect strengths == expected.values
  expect crests == plain.keep_crests(smoothed, expected).values
}
