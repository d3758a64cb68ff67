// What a tile's buffer holds as the blur goes down it.

part of tiles

// The picture's column for a tile's first lane, and its row for the first of the buffer's rows.
spec data Source { picture: Picture, left: Int, top: Int }

// Whether lane `k` is no more than `margin` pixels outside the picture.
spec fn Source.covers(self, k: Int, margin: Int) -> Bool {
  -margin <= @left + k < @picture.width + margin
}

// Lane `k` of row `i` takes in a pixel, then holds a sum, and ends as a level.
spec fn Source.pixel(self, k: Int, i: Int) -> Int {
  opaque

  @picture.at(@left + k, @top + i)
}

spec fn Source.sum(self, k: Int, i: Int) -> Int {
  opaque

  claim result
    == @pixel(k, i)
      + 4 * @pixel(k, i - 1)
      + 6 * @pixel(k, i - 2)
      + 4 * @pixel(k, i - 3)
      + @pixel(k, i - 4)

  model.column_sum(@picture, @left + k, @top + i - 2)
}

spec fn Source.level(self, k: Int, i: Int) -> Int {
  model.blurred(@picture, @left + k + 2, @top + i - 2)
}

// Where the blur reads row `y` from, in `size` bytes.
spec fn row_start(y: Int, stride: Int, size: Int) -> Int { max(0, min(y * stride, size - pitch)) }

spec fn is_row_at(pixels: [u8], start: Int, source: Source, i: Int) -> Bool {
  0 <= start <= pixels.size - pitch and every k in 0..pitch {
    if source.covers(k, 0) { pixels[start + k] == source.pixel(k, i) }
  }
}

// Whether `padded` starts with the tile's pixels from the picture's rows `first` up to `end`.
spec fn are_copied(padded: [u8], source: Source, first: Int, end: Int) -> Bool {
  every at, pixel in padded {
    if first + at / pitch < end and source.covers(at % pitch, 0) {
      pixel == source.picture.at(source.left + at % pitch, first + at / pitch)
    }
  }
}

// What lane `k` has added up before row `i`.
spec fn are_running_sums(
  one: Int,
  two: Int,
  four: Int,
  eight: Int,
  source: Source,
  k: Int,
  i: Int,
) -> Bool {
  (a, b) = (source.pixel(k, i - 1), source.pixel(k, i - 2))
  (c, d) = (source.pixel(k, i - 3), source.pixel(k, i - 4))
  not source.covers(k, 0)
    or ((i < 1 or one == a)
      and (i < 2 or two == a + b)
      and (i < 3 or four == a + 2 * b + c)
      and (i < 4 or eight == a + 3 * b + 3 * c + d))
}

// Whether the rows from `first` up to `end` have been blurred down.
spec fn are_summed(out: [Level], source: Source, first: Int, end: Int) -> Bool {
  every at, sum in out {
    if max(first, lead_rows) <= at / pitch < end and source.covers(at % pitch, 2) {
      sum == source.sum(at % pitch, at / pitch)
    }
  }
}

// Whether the rows before `end` have been blurred across too.
spec fn are_blurred(out: [Level], source: Source, end: Int) -> Bool {
  every at, level in out {
    if lead_rows <= at / pitch < end
        and at % pitch < pitch - 4
        and source.covers(at % pitch + 2, 0) {
      level == source.level(at % pitch, at / pitch)
    }
  }
}

spec fn kernel(sums: [Level], at: Int) -> Int {
  if not (0 <= at < sums.size - 4) { return 0 }
  (Int(sums[at]) + 4 * sums[at + 1] + 6 * sums[at + 2] + 4 * sums[at + 3] + sums[at + 4] + 8) / 16
}

proof fn kernel_of_sums(out: [Level], source: Source, i: Int, k: Int) {
  require i >= lead_rows, (i + 1) * pitch <= out.size, are_summed(out, source, i, i + 1)
  require 0 <= k < pitch - 4, source.covers(k + 2, 0)
  claim kernel(out, i * pitch + k) == source.level(k, i)
}

proof fn sums_repeat(picture: Picture, x: Int, y: Int) {
  claim model.column_sum(picture, x, y)
    == model.column_sum(picture, pictures.nearest(x, picture.width), y)
}
