// Measures a plane that rises by `dx` with each column and by `dy` with each row.
fn measure_plane(dx: Int, dy: Int) -> (Int, u16) {
  rows = List.filled_by(3, y => List.filled_by(42, x => Level(2000 + dx * x + dy * y)))
  var gradient = GradientRow(40)
  gradient.measure(rows[0], rows[1], rows[2])
  expect gradient.strengths[..42].all(strength => strength == gradient.strengths[0])
  (gradient.strengths[0], gradient.directions[0])
}

test "a plane has the strength and directions of its slope" {
  expect measure_plane(0, 0) == (0, horizontal | vertical)
  expect measure_plane(-10, 0) == (80, horizontal)
  expect measure_plane(0, 10) == (80, vertical)
  expect measure_plane(10, 5) == (90, horizontal)
  expect measure_plane(10, 6) == (94, horizontal | falling_diagonal)
  expect measure_plane(-10, -10) == (110, horizontal | vertical | falling_diagonal)
  expect measure_plane(10, -10) == (110, horizontal | vertical | rising_diagonal)
  expect measure_plane(-5, 10) == (90, vertical)
}

expect length(4 * 16 * 255, 4 * 16 * 255) == max_strength
