const six: List<u8> = [1, 2, 3, 4, 5, 6]

test "the first and last rows go on beyond the picture" {
  picture = Picture(six, 2, 3)
  expect picture.nearest_row(-2) == [1, 2]
  expect picture.nearest_row(1) == [3, 4]
  expect picture.nearest_row(3) == [5, 6]
}

test "a stride skips bytes, and the last row needs no padding" {
  expect Picture.with_stride(six, 2, 2, 4).nearest_row(1) == [5, 6]
}

test "a picture may be empty" {
  expect Picture([], 0, each(0, 7)).is_empty()
  expect Picture([], 7, 0).is_empty()
}

test "sizes that don't fit the pixels are refused" {
  expect Picture(six, 2, 4) fails :too_few_pixels
  expect Picture(six, 2, 2) fails :too_many_pixels
  expect Picture(six, -2, -3) fails :invalid_width(-2)
  expect Picture(six, 4, 1 << 62) fails :invalid_height(_)
  expect Picture.with_stride(six, 3, 2, 2) fails :invalid_stride(2)
  expect Picture.with_stride(six, 3, 2, -3) fails :invalid_stride(-3)
  expect Picture.with_stride(six, 3, 2, 4) fails :too_few_pixels
}
