test "the bands cover each row once" (width: u16, height: u16) {
  var top = 0
  for band in of_picture(width, height) {
    expect band.top == top and band.bottom > top
    top = band.bottom
  }

  expect top == height
}

test "a small picture is one band" { expect of_picture(100, 100).size == 1 }
