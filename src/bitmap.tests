test "a neighbor is inside exactly if it's in the band and the picture's width" {
  (width, top) = (each(1, 63, 64, 65, 127, 128), each(0, 3))
  edges = Bitmap.for_band(width, Band { top, bottom: top + 2 })
  for y in top..top + 2 {
    for x in 0..width {
      for way in 0..9 {
        point = Point { x: i32(x), y: i32(y) }
        next = neighbors.step(point, way)
        expect edges.is_inside(edges.step(edges.index_of(point), way))
          == (0 <= next.x < width and top <= next.y < top + 2)
      }
    }
  }
}
