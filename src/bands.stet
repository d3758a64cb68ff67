// A picture is divided into bands of rows, so that several cores can work on it at once. The
// outlines are the same however it's divided.

// The rows from `top` up to, but not including, `bottom`.
pub data Band { top: Int, bottom: Int }

// Returns the band with `count` more rows on each side, as far as the picture goes.
pub fn Band.widened(self, count: Int, height: Int) -> Band {
  Band { top: max(@top - count, 0), bottom: min(@bottom + count, height) }
}

// Divides a picture's rows into bands of `size`, of which the last may be short.
pub fn of_size(size: Int, height: Int) -> List<Band> {
  require size > 0, height >= 0
  claim result.size == height.ceil_div(size)
  claim every i, band in result {
    band.top == i * size and band.bottom == min(band.top + size, height)
  }

  // No band is empty, and no row is left out.
  claim every band in result { 0 <= band.top < band.bottom <= height }
  claim every y in 0..height {
    y / size < result.size and result[y / size].top <= y < result[y / size].bottom
  }

  List.filled_by(height.ceil_div(size), i => Band {
    top: i * size,
    bottom: min(i * size + size, height),
  })
}

// A band with fewer pixels than this takes less time than handing it to another core. Rows of up to
// `min_width` pixels all take about the same time.
const min_pixels = 12_288
const min_width = 128

// Each band repeats some work at its seams, but a taller one's tiles wouldn't fit in the cache.
pub const max_size = 96

// Returns the size of band that suits a picture. It usually makes their number a multiple of 4.
pub fn size_for(width: Int, height: Int) -> Int {
  // A strip only has room for `max_size` rows.
  claim 0 < result <= max_size
  claim never panics

  count = max(height.ceil_div(max_size).round_up(4), 4)
  max(height.ceil_div(count), min_pixels.ceil_div(max(width, min_width)))
}
