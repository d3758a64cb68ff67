// Reads a binary PGM file (P5) with one byte for each pixel.

import outlines { Picture }

pub type NotPgm {}

pub NotPgm is Shown {
  fn text(self) -> LogLine { "this isn't a binary PGM file with 8-bit pixels" }
}

const digits = ascii_set("0123456789")
const blanks = ascii_set(" \t\r\n")
const line_ends = ascii_set("\r\n")

// A file's first picture. Anything that follows it in the file is left at the end of `pixels`.
pub data Image { pixels: List<u8>, width: Int, height: Int }

pub fn Image.picture(self) -> Picture { Picture.with_stride(@pixels, @width, @height, @width) }

pub fn parse(take file: List<u8>) -> Image {
  if not file.starts_with("P5") { fail NotPgm {} }
  var at: Size = 2
  width = read_number(file, edit at)
  height = read_number(file, edit at)
  white = read_number(file, edit at)
  if white is not 1..=255 or at == file.size or not blanks.has(file[at]) { fail NotPgm {} }
  file.remove_range(0, at + 1)

  // This is a black and white mask, whose one-level steps would pass for gentle shading.
  if white == 1 {
    for edit pixel in file {
      pixel = if pixel > 0 { 255 } else { 0 }
    }
  }

  Image { pixels: file, width, height }
}

// Reads the header's next number, after any blanks and comments.
fn read_number(file: [u8], edit at: Size) -> Int {
  var start = file.skip(at, blanks)
  while file.get(start) == '#' {
    comment_size = file[start..].find_in(line_ends) else fail NotPgm {}
    start = file.skip(start + comment_size, blanks)
  }

  at = file.skip(start, digits)
  file[start..at].to_int() else fail NotPgm {}
}
