// The plain integer version, which the package has to match exactly. It works on whole grids of
// Ints, one pixel at a time, and shares no code with the package.

pub data Grid { width: Int, height: Int, values: List<Int> }

pub fn Grid.new(width: Int, height: Int, value_at: fn(Int, Int) -> Int) -> Grid {
  Grid {
    width,
    height,
    values: List.filled_by(width * height, i => value_at(i % width, i / width)),
  }
}

// Beyond its border, a grid repeats its nearest value.
pub fn Grid.at(self, x: Int, y: Int) -> Int {
  @values[y.clamp(0, @height - 1) * @width + x.clamp(0, @width - 1)]
}

// Returns the blurred picture, in sixteenths of a gray level.
pub fn smooth(picture: Grid) -> Grid {
  weights = [1, 4, 6, 4, 1]
  Grid(picture.width, picture.height, (x, y) => {
    var sum = 0
    for j in 0..5 {
      for i in 0..5 {
        sum += weights[i] * weights[j] * picture.at(x + i - 2, y + j - 2)
      }
    }

    (sum + 8) / 16
  })
}
