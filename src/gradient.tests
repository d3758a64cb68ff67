// Measures a plane that rises by `dx` with each column and by `dy` with each row.
fn measure_plane(dx: Int, dy: Int) -> (Int, u16) {
  rows = List.filled_by(3, y => List.filled_by(42, x => Level(2000 + dx * x + dy * y)))
  var gradient = GradientRow(40)
  gradient.measure(rows[0], rows[1], rows[2])
  expect gradient.strengths[..42].all(strength => strength == gradient.strengths[0])
  (gradient.strengths[0], gradient.directions[0])
}

test measure_plane {
  0, 0     => (0, horizontal)
  -10, 0   => (80, horizontal)
  0, 10    => (80, vertical)
  10, 5    => (90, horizontal)
  10, 6    => (94, falling_diagonal)
  -10, -10 => (110, falling_diagonal)
  10, -10  => (110, rising_diagonal)
  -5, 10   => (90, vertical)
}

expect length(4 * 16 * 255, 4 * 16 * 255) == max_strength
