import ../tests/scenes { Scene }

fn median_roughness(scene: Scene) -> Int {
  parts = bands.of_size(each(1, 3, 100), scene.height).map(band => of_runs(scene.picture(), band))
  median(parts.map(part => part[..]))
}

test "a patch of dithering isn't taken for noise" {
  patched = Scene(30, 30, (x, y) => if y < 10 { (x + y) % 2 * 255 } else { 128 })
  expect median_roughness(patched) == 0
}

test "the roughest picture doesn't overflow a run's total" {
  expect median_roughness(Scene(200, 4, (x, y) => (x + y) % 2 * 255)) == 56 * 510
}

test "the median is the lower of the middle two" (first: List<u16>, second: List<u16>) {
  all = (first.repeat(9) + second).sorted()
  expect median([first.repeat(9), second]) == Int(all.get((all.size - 1) / 2) else 0)
}
