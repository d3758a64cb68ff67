import server/scenarios { run_command, write_file }
import ../tests/samples

test "the sample has three loops, and three chains between two junctions" {
  pixels = List.filled_by(160 * 100, i => sample(i % 160, i / 160))
  drawing = svg.draw(outlines.find(Picture(pixels, 160, 100), bridge_gaps: true), 160, 100)
  expect drawing.count("seagreen") == 3
  expect drawing.count("royalblue") == 3
  expect drawing.count("crimson") == 2
}

test "a PGM file may have comments, and pixels that look like blanks" {
  picture = pgm.parse("P5\n# A comment\n2 2\n255\n \nab".bytes)
  expect picture.width == 2 and picture.height == 2 and picture.pixels == " \nab".bytes
}

test "other files are refused" {
  expect pgm.parse(
    each("", "P6 1 1 255 abc", "P5 1 1 65535 ab", "P5 1 1 255", "P5 1 #").bytes
  ) fails pgm.NotPgm {}
  expect pgm.parse("P5 2 2 255 abc".bytes).picture() fails :too_few_pixels
}

// Returns a file of 32 by 32 pixels, with a square of `level` on black.
fn square_file(header: Str, level: u8) -> List<u8> {
  concat([
    header,
    List.filled_by(32 * 32, i => if 8 <= i % 32 < 24 and 8 <= i / 32 < 24 { level } else { 0 }),
  ])
}

fn drawing_of(file: [u8]) -> Text {
  image = pgm.parse(file)
  svg.draw(outlines.find(image.picture(), bridge_gaps: true), image.width, image.height)
}

test "a comment may end in a lone carriage return" {
  drawing = drawing_of(square_file("P5\r# scan\r32 32\r255\r", 255))
  expect drawing.count("<path") == 1 and drawing.count("seagreen") == 1
}

test "a comment ends at any line end, before any number of the header" {
  (end, comment) = (each("\n", "\r", "\r\n"), each("#", " # 7 7", "#a\r#b", "#a\n#b"))
  gap = comment + end
  header = each("P5{gap}2 2 255", "P5 2{gap}2 255", "P5 2 2{gap}255")
  picture = pgm.parse("{header} \n\r#9".bytes)
  expect picture.width == 2 and picture.height == 2 and picture.pixels == "\n\r#9".bytes
}

test "a mask of 0 and 1 is outlined as it is in 0 and 255" {
  expect drawing_of(square_file("P5\n32 32\n1\n", 1))
    == drawing_of(square_file("P5\r# scan\r32 32\r255\r", 255))
}

test "a mask's bytes above 0 are white, and any other file's are kept" (
  bytes: List<u8>,
  white: u8,
) {
  level = each(1, 2, max(white, 1))
  picture = pgm.parse(concat(["P5 {bytes.size} 1 {level}\n", bytes]))
  expect picture.pixels == bytes.map(byte => if level == 1 and byte > 0 { 255 } else { byte })
}

// Runs the demo on a machine whose file square.pgm has a white square on black.
fn with_square(scene: fn()) {
  scenarios.run(main, autostart: false, () => {
    write_file("square.pgm", square_file("P5 32 32 255\n", 255))
    scene()
  })
}

const usual_report = "1 chains (1 closed), 0 junctions\nthresholds: weak 1946, strong 3893\n"

test "with --measure, a square is drawn through its places, and measured" with scenarios {
  with_square(() => {
    run = run_command("--measure square.pgm")
    expect run.exit_code == 0 and run.stdout.count("<path") == 1
    expect run.stderr
      == usual_report
        + "chain 1: closed, length 59.91, area 250.53, center (15.50, 15.50), brighter inside\n"
    for i in 11..=20 {
      for spot in ["{i}.00,7.50", "{i}.00,23.50", "7.50,{i}.00", "23.50,{i}.00"] {
        expect run.stdout.contains(" {spot} ")
      }
    }
  })
}

test "without --measure, it's drawn through its points, and not measured" with scenarios {
  with_square(() => {
    run = run_command("square.pgm")
    expect run.exit_code == 0 and run.stderr == usual_report
    expect run.stdout.contains("d='M10,7 L10,7 11,7 12,7 ")
  })
}

test "--measure works on the sample too, but not after a file's name" with scenarios {
  with_square(() => {
    run = run_command("--measure")
    expect run.stderr.count("\nchain ") == 6 and run.stderr.count("darker inside") == 2
    expect run.stderr.contains("\nchain 2: open, length 55.92\n")

    // A junction's dot is where its chains meet.
    expect run.stdout.contains("<circle cx='89.65' cy='57.12'")
    expect run.stdout.count("d='M89.65,57.12 ") == 3
    expect run_command("square.pgm --measure").exit_code == 2
  })
}

// Runs the demo on a machine whose file discs.pgm has a disc of contrast 200, and one of 40.
fn with_discs(scene: fn()) {
  scenarios.run(main, autostart: false, () => {
    write_file("discs.pgm", concat(["P5 200 100 255\n", samples.bold_and_faint_discs().pixels]))
    scene()
  })
}

test "with --faintest, a faint disc is found beside a bold one" with scenarios {
  with_discs(() => {
    expect run_command("discs.pgm").stderr.starts_with("1 chains (1 closed)")
    run = run_command("--faintest 40 discs.pgm")
    expect run.exit_code == 0 and run.stdout.count("seagreen") == 2
    expect run.stderr == "2 chains (2 closed), 0 junctions\nthresholds: weak 640, strong 1280\n"
  })
}

test "--faintest goes on either side of --measure, and works on the sample too" with scenarios {
  with_discs(() => {
    before = run_command("--faintest 40 --measure discs.pgm")
    after = run_command("--measure --faintest 40 discs.pgm")
    expect before.exit_code == 0 and after.exit_code == 0
    expect before.stdout == after.stdout and before.stderr == after.stderr
    expect before.stderr.count("\nchain ") == 2 and before.stderr.count(": closed, ") == 2
    expect run_command("--faintest 255").stderr.starts_with("0 chains")
  })
}

test "--faintest needs one whole number from 1 to 255, before any file's name" with scenarios {
  with_discs(() => {
    for line in [
      "--faintest",
      "--faintest 4.5",
      "--faintest 4.5 discs.pgm",
      "--faintest discs.pgm",
      "--faintest --measure",
      "--measure --faintest",
      "--faintest 0",
      "--faintest -3",
      "--faintest 256",
      "--faintest 99999999999999999999",
      "--faintest 40 --faintest 50",
      "discs.pgm --faintest 40",
    ] {
      run = run_command(line)
      expect run.exit_code == 2 and run.stdout == "" and run.stderr.starts_with("usage: demo ")
    }
  })
}
