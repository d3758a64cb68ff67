// Measures the edge at one pixel: how strong it is, which way it faces, and where it really passes.
//
// The gradient is sampled along whichever axis is closer to it, and a parabola through the three
// highest samples shows where the edge crosses that axis. The place is the nearest spot on that
// edge.

import ./bands { Band }
import ./gradient { Slope }
import ./model
import ./pictures { Picture, Point, nearest }
import ./tiles { Tile, level_margin, pitch, tile_width }

// Places and lengths have this many units to a pixel, and areas as many to a square pixel.
pub const units_per_pixel = 256

// A spot in a picture. The center of the pixel (x, y) is the place (256 x, 256 y).
pub data Place { x: Int, y: Int }

// A step from an edge's dark side to its bright one. Its size has no meaning.
pub data Direction { across: i32, down: i32 }

pub data PointMeasures {
  // Where the edge passes the point. That's at most a pixel away, across and down.
  place: Place,
  // On the same scale as the thresholds.
  strength: i32,
  // It's 0 both ways only if the strength is.
  direction: Direction,
  // Whether the point only bridges a gap. No edge was found there, so its place is its own center.
  is_bridge: Bool,
}

// Whether these measures keep the rules for a point of this picture.
pub spec fn PointMeasures.suit(self, picture: Picture, point: Point) -> Bool {
  is_near(@place.x, point.x, picture.width)
    and is_near(@place.y, point.y, picture.height)
    and (not @is_bridge or (@place.x, @place.y) == (256 * point.x, 256 * point.y))
    and (@is_bridge or (@place.x, @place.y) == model.place(picture, point.x, point.y))
    and @strength == model.strength(picture, point.x, point.y)
    and @direction.is_gradient_at(picture, point.x, point.y)
    and (@direction.across == 0 and @direction.down == 0) == (@strength == 0)
}

// Whether a place is within a pixel of this one's center, and between the outermost of `size`.
spec fn is_near(place: Int, pixel: Int, size: Int) -> Bool {
  (place - 256 * pixel).abs() <= 256 and 0 <= place <= 256 * (size - 1)
}

spec fn Direction.is_gradient_at(self, picture: Picture, x: Int, y: Int) -> Bool {
  @across == model.rise_across(picture, x, y) and @down == model.rise_down(picture, x, y)
}

// The samples go two pixels from the point, and each needs the levels one pixel further.
const reach = 3

// A taller tile has to move less often along a chain, but each move blurs more that's never read.
const tile_rows = 25

// It keeps a tile of blurred levels, and only moves that when a point is too close to its border.
pub type Gauge { pub readonly picture: Picture, tile: Tile, left: Int, band: Band }
  // The tile is never stale.
  claim @left >= 0 and @tile.row_count() == tile_rows
  claim @tile.has(tiles.patch_of(@picture, @left, @band.top, @band.bottom))

pub fn Gauge.new(picture: Picture) -> Gauge {
  Gauge { picture, tile: Tile(tile_rows), left: 0, band: Band { top: 0, bottom: 0 } }
}

fn Gauge.covers(self, point: Point) -> Bool {
  @left <= point.x < @left + tile_width and @band.top + reach <= point.y < @band.bottom - reach
}

fn Gauge.center_on(edit self, point: Point) {
  require @picture.has(point)
  claim @covers(point)

  @left = max(point.x - tile_width / 2, 0)
  @band = Band {
    top: max(Int(point.y) - tile_rows / 2, -reach),
    bottom: min(Int(point.y) + tile_rows / 2 + 1, @picture.height + reach),
  }

  @tile.smooth(@picture, @left, @band)
}

pub fn Gauge.measure(edit self, point: Point, is_bridge: Bool) -> PointMeasures {
  require @picture.has(point)
  claim result.suit(@picture, point) and result.is_bridge == is_bridge

  if not @covers(point) { @center_on(point) }
  direction = @gradient(point.x, point.y)
  place = if is_bridge { point_center(point) } else { @place(point, direction) }
  PointMeasures { place, strength: strength_of(direction), direction, is_bridge }
}

// Returns the Sobel gradient of a pixel, or of the nearest one if that's outside the picture.
fn Gauge.gradient(self, x: Int, y: Int) -> Direction {
  spec i = nearest(x, @picture.width)
  spec j = nearest(y, @picture.height)

  claim if @left - 2 <= i < @left + tile_width + 2 and @band.top < j < @band.bottom - 1 {
    result.is_gradient_at(@picture, i, j)
  }

  column = x.clamp(0, @picture.width - 1) - (@left - level_margin)
  row = y.clamp(0, @picture.height - 1) - @band.top
  levels = @tile.levels()[(row - 1) * pitch + column - 1..][..2 * pitch + 3]
  falling = i32(levels[2 * pitch + 2]) - levels[0]
  rising = i32(levels[2]) - levels[2 * pitch]
  Direction {
    across: falling + rising + 2 * (i32(levels[pitch + 2]) - levels[pitch]),
    down: falling - rising + 2 * (i32(levels[2 * pitch + 1]) - levels[1]),
  }
}

fn strength_of(direction: Direction) -> i32 {
  (across, down) = (Slope(direction.across.abs()), Slope(direction.down.abs()))
  gradient.length(max(across, down), min(across, down))
}

// Whether it's ready to look around a point whose gradient is `direction`.
spec fn Gauge.is_at(self, point: Point, direction: Direction) -> Bool {
  @picture.has(point) and @covers(point) and direction.is_gradient_at(@picture, point.x, point.y)
}

// Returns the spot on the edge that's nearest to a point.
fn Gauge.place(self, point: Point, direction: Direction) -> Place {
  claim if @is_at(point, direction) {
    (result.x, result.y) == model.place(@picture, point.x, point.y)
  }

  (across, down) = (Int(direction.across), Int(direction.down))
  if across == 0 and down == 0 { return point_center(point) }

  along = @crossing(point, direction) * (if across.abs() >= down.abs() { across } else { down })
  square = across * across + down * down
  Place {
    x: moved(point.x, rounded(along * across, square), @picture.width),
    y: moved(point.y, rounded(along * down, square), @picture.height),
  }
}

fn point_center(point: Point) -> Place {
  Place { x: point.x * units_per_pixel, y: point.y * units_per_pixel }
}

// Returns how many units from a point the edge crosses the axis that's closer to its gradient.
fn Gauge.crossing(self, point: Point, direction: Direction) -> Int {
  claim if @is_at(point, direction) { result == model.crossing(@picture, point.x, point.y) }

  var samples = [0; 5]
  for k in 0..5 { samples[k] = @sample(point, direction, k - 2) }
  peak(samples)
}

// Samples the gradient `k` pixels along that axis. Only its part in the point's own direction
// counts, so the far side of a thin line isn't taken for more of this side.
inline fn Gauge.sample(self, point: Point, direction: Direction, k: Int) -> Int {
  claim if @is_at(point, direction) and -2 <= k <= 2 {
    result == model.sample(@picture, point.x, point.y, k)
  }

  (x, y) = (Int(point.x), Int(point.y))
  is_across = direction.across.abs() >= direction.down.abs()
  other = @gradient(if is_across { x + k } else { x }, if is_across { y } else { y + k })
  direction.across * other.across + direction.down * other.down
}

// Returns how many units the peak is from the middle sample. On a slanted edge a neighbor may be
// higher, and if the samples are still rising beyond that, the neighbor has to do.
fn peak(samples: [Int; 5]) -> Int {
  top = if max(samples[1], samples[3]) <= samples[2] {
    2
  } else if samples[3] >= samples[1] {
    3
  } else {
    1
  }

  (rise, fall) = (samples[top] - samples[top - 1], samples[top] - samples[top + 1])
  whole = (top - 2) * units_per_pixel
  if rise < 0 or fall < 0 or rise + fall == 0 { return whole }
  whole + rounded(units_per_pixel / 2 * (rise - fall), rise + fall)
}

// Divides to the nearest whole number. A tie goes away from 0, so that left and right are alike.
fn rounded(dividend: Int, divisor: Int) -> Int {
  dividend.sign() * ((dividend.abs() + divisor / 2) / divisor)
}

// Moves from a pixel's center by `shift` units, but no further than the center of its neighbor, or
// of the outermost of `size` pixels.
fn moved(pixel: Int, shift: Int, size: Int) -> Int {
  (first, last) = (max(pixel - 1, 0), min(pixel + 1, size - 1))
  (pixel * units_per_pixel + shift).clamp(first * units_per_pixel, last * units_per_pixel)
}
