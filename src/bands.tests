test "the bands cover each row once" (width: u16, height: u16) {
  var top = 0
  for band in of_size(size_for(width, height), height) {
    expect band.top == top and band.bottom > top
    top = band.bottom
  }

  expect top == height
}

test "a small picture is one band" { expect size_for(100, 90) >= 90 }
