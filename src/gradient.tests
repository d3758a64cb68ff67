// Measures a plane that rises by `dx` with each column and by `dy` with each row.
fn measure_plane(dx: Int, dy: Int) -> Int {
  levels = List.filled_by(3 * pitch, i => Level(2000 + dx * (i % pitch) + dy * (i / pitch)))
  var sobel = Sobel(levels)
  slopes = sobel.next(levels[2 * pitch..])
  expect slopes == Slopes { dx: [i16(8 * dx); lanes], dy: [i16(8 * dy); lanes] }
  length(slopes.long(0), slopes.short(0))
}

test "a plane has the strength of its slope" {
  expect measure_plane(0, 0) == 0
  expect measure_plane(-10, 0) == 80
  expect measure_plane(0, 10) == 80
  expect measure_plane(10, 5) == 90
  expect measure_plane(10, 6) == 94
  expect measure_plane(-10, -10) == 110
  expect measure_plane(10, -10) == 110
  expect measure_plane(-5, 10) == 90
}

expect length(4 * 16 * 255, 4 * 16 * 255) == max_strength
