import ../tests/frames
import ../tests/generators
import ../tests/plain
import ../tests/samples
import ../tests/scenes { Scene }

// Measures just a scene's grain.
fn grain_of(scene: Scene, band_size: Int = 96) -> Readings {
  picture = scene.picture()
  parts = bands.of_size(band_size, scene.height).map(band => Grain(picture, band))
  Readings {
    picture,
    bands: [],
    median_roughness: 0,
    grain: Grain.sum(parts),
    has_step_of_one: false,
  }
}

fn margin_of(scene: Scene) -> Int { by_grain(grain_of(scene)) }
fn flat_margin_of(scene: Scene) -> Int { by_flat_area(grain_of(scene)) }

// Puts a flat area of the same size below a scene.
fn half_flat(scene: Scene) -> Scene {
  Scene(scene.width, 2 * scene.height, (x, y) => if y < scene.height {
    scene.at(x, y)
  } else {
    128
  })
}

test "the grain's margins match the plain version, however the picture is divided" (
  width: u8,
  height: u8,
  seed: u32,
) {
  scene = generators.any_partly_flat(1 + width / 2, 1 + height / 3, seed)
  readings = grain_of(scene, each(1, 3, 96))
  expect by_flat_area(readings) == plain.flat_margin(scene.grid())
  expect by_noisiest_area(readings) == plain.area_margin(scene.grid())
}

test "the margin follows the noise, up to that of a deviation of 10" {
  sigma = each(2, 4, 8, 10, 30)
  found = flat_margin_of(half_flat(Scene(200, 50, (_, _) => 128).with_noise(sigma, 1)))
  expect if sigma < 10 { 95 * sigma < found < 110 * sigma } else { found == 896 }
}

test "an area counts as flat from one block in 64" {
  (noisy, count) = (Scene(64, 64, (_, _) => 128).with_noise(4, 1), each(3, 4))
  scene = Scene(64, 64, (x, y) => if x < 4 * count and y < 4 { 77 } else { noisy.at(x, y) })
  expect (flat_margin_of(scene) > 0) == (count == 4)
}

test "a camera frame has no flat area" {
  expect flat_margin_of(frames.frame(each(frames.Subject.all), 150, 100, 1)) == 0
}

test "noise that fills one area counts, wherever that is" {
  (sigma, column, row) = (each(2, 4, 8), each(0..5), each(0..3))
  frame = scenes.uneven_photo(163, 97, column + row, (x, y) => {
    (128.0, if (x - 1) / 32 == column and y / 32 == row { F64(sigma) } else { 0.5 })
  })

  expect flat_margin_of(frame) == 0 and 65 * sigma < margin_of(frame) < 110 * sigma
}

test "no drawing in two levels asks for a margin, however fine" (seed: u32, size: u8, rise: u8) {
  (drawing, contrast) = (samples.tiles(40, 20, 1 + size % 3, 2, seed), each(2 + rise % 24, 127))
  expect margin_of(half_flat(Scene(40, 20, (x, y) => 128 + drawing.at(x, y) / 255 * contrast))) == 0
}

test "clean discs, bars and checks ask for no margin" (
  seed: u32,
  size: u8,
  degrees: u8,
  contrast: u8,
) {
  expect margin_of(samples.discs(80, 60, 3 + size / 8, seed)) == 0

  side = 2.0 + F64(size) / 64.0
  expect margin_of(half_flat(samples.pattern(40, 20, degrees, side, seed % 2 == 0, contrast))) == 0
}
