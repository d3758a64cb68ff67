// The plain integer version, which the package has to match exactly. It works on whole grids of
// Ints, one pixel at a time, and shares no code with the package.

// A column and a row.
pub type Pixel = (Int, Int)

pub data Outlines { chains: List<Chain>, junctions: List<Pixel>, weak: Int, strong: Int }

pub fn find(picture: Grid, bridge_gaps: Bool = false, faintest: Int? = none) -> Outlines {
  smoothed = smooth(picture)
  strengths = measure(smoothed)
  (weak, strong) = if faintest is some(levels) {
    thresholds_for(picture, levels)
  } else {
    choose_thresholds(picture, strengths)
  }

  var crests = keep_crests(smoothed, strengths)
  for edit strength in crests.values {
    if strength < weak { strength = 0 }
  }

  kept = trim(keep_connected(thin(crests), strong), strong)
  edges = if bridge_gaps { bridge(kept) } else { kept }
  Outlines { chains: chains(edges), junctions: junctions(edges), weak, strong }
}

pub data Grid { width: Int, height: Int, values: List<Int> }

pub fn Grid.new(width: Int, height: Int, value_at: fn(Int, Int) -> Int) -> Grid {
  Grid {
    width,
    height,
    values: List.filled_by(width * height, i => value_at(i % width, i / width)),
  }
}

// Beyond its border, a grid repeats its nearest value.
pub fn Grid.at(self, x: Int, y: Int) -> Int {
  @values[y.clamp(0, @height - 1) * @width + x.clamp(0, @width - 1)]
}

fn Grid.is_inside(self, pixel: Pixel) -> Bool { 0 <= pixel.0 < @width and 0 <= pixel.1 < @height }

// Whether a pixel is inside the grid, and isn't 0.
pub fn Grid.has(self, x: Int, y: Int) -> Bool { @is_inside((x, y)) and @at(x, y) != 0 }

pub fn Grid.set(edit self, x: Int, y: Int, value: Int) { @values[y * @width + x] = value }

// Lists the pixels that aren't 0, in reading order.
pub fn Grid.pixels(self) -> List<Pixel> {
  var found = List<Pixel>()
  for i, value in @values {
    if value != 0 { found.push((i % @width, i / @width)) }
  }

  found
}

// Lists a pixel's neighbors that aren't 0, in reading order.
pub fn Grid.neighbors(self, x: Int, y: Int) -> List<Pixel> {
  var found = List<Pixel>()
  for j in y - 1..=y + 1 {
    for i in x - 1..=x + 1 {
      if (i, j) != (x, y) and @has(i, j) { found.push((i, j)) }
    }
  }

  found
}

// Returns the blurred picture, in sixteenths of a gray level.
pub fn smooth(picture: Grid) -> Grid {
  weights = [1, 4, 6, 4, 1]
  Grid(picture.width, picture.height, (x, y) => {
    var sum = 0
    for j in 0..5 {
      for i in 0..5 {
        sum += weights[i] * weights[j] * picture.at(x + i - 2, y + j - 2)
      }
    }

    (sum + 8) / 16
  })
}

// Returns how much the brightness rises to the right, and downward.
pub fn sobel(smoothed: Grid, x: Int, y: Int) -> (Int, Int) {
  var dx = 0, dy = 0
  for (offset, weight) in [(-1, 1), (0, 2), (1, 1)] {
    dx += weight * (smoothed.at(x + 1, y + offset) - smoothed.at(x - 1, y + offset))
    dy += weight * (smoothed.at(x + offset, y + 1) - smoothed.at(x + offset, y - 1))
  }

  (dx, dy)
}

pub fn measure(smoothed: Grid) -> Grid {
  Grid(smoothed.width, smoothed.height, (x, y) => {
    (dx, dy) = sobel(smoothed, x, y)
    (long, short) = (max(dx.abs(), dy.abs()), min(dx.abs(), dy.abs()))
    max(long, long - long / 8 + short / 2)
  })
}

// Returns the strength of each crest, and 0 for other pixels.
pub fn keep_crests(smoothed: Grid, strengths: Grid) -> Grid {
  Grid(smoothed.width, smoothed.height, (x, y) => {
    here = strengths.at(x, y)
    for (i, j) in steps_across_edge(smoothed, x, y) {
      if here > strengths.at(x - i, y - j) and here >= strengths.at(x + i, y + j) { return here }
    }

    0
  })
}

fn steps_across_edge(smoothed: Grid, x: Int, y: Int) -> List<(Int, Int)> {
  (dx, dy) = sobel(smoothed, x, y)
  var steps = List<(Int, Int)>()
  if 2 * dx.abs() > dy.abs() and 2 * dy.abs() > dx.abs() {
    steps.push(((dx * dy).sign(), 1))
    is_inside = 0 < x < smoothed.width - 1 and 0 < y < smoothed.height - 1
    if not is_inside { return steps }
  }

  if dx.abs() >= dy.abs() { steps.push((1, 0)) }
  if dy.abs() >= dx.abs() { steps.push((0, 1)) }
  steps
}

// Returns the weak threshold and the strong one.
pub fn choose_thresholds(picture: Grid, strengths: Grid) -> (Int, Int) {
  var samples = List<Int>()
  for y in 0..picture.height by 2 {
    for x in 0..picture.width by 2 { samples.push(strengths.at(x, y).round_down(16)) }
  }

  samples.sort()
  background = if samples.is_empty() { 0 } else { samples[samples.size / 4] }
  var noise = max(noise_margin(picture), grain_margin(picture))
  if noise > 56 * 16 and is_mostly_ground(picture) { noise = 56 * 16 }
  strong = max(otsu_split(samples), background + max(64, noise))
  above_shading(picture, (background + strong) / 2, strong, noise)
}

// A crest is strong from four fifths of the faintest step that's wanted, and weak from half of
// that.
fn thresholds_for(picture: Grid, faintest: Int) -> (Int, Int) {
  step = measure(smooth(Grid(9, 9, (x, _) => if x < 5 { 0 } else { faintest }))).at(4, 4)

  // Only noise that the faint specks show may overrule the number.
  noise = max(min(noise_margin(picture), speck_margin(picture)), grain_margin(picture))
  strong = max(step * 4 / 5, max(64, noise))
  above_shading(picture, strong / 2, strong, noise)
}

fn above_shading(picture: Grid, weak: Int, strong: Int, noise: Int) -> (Int, Int) {
  // Noise in coarse levels leaves no steps of one, however the picture is shaded.
  if not has_shading(picture) and not faint_specks(picture).any(speck => speck.is_sign) {
    return (weak, strong)
  }

  // The steepest gentle shading rises by one level with each column and with each row.
  steepest = measure(smooth(Grid(9, 9, (x, y) => x + y))).at(4, 4)
  (max(weak, steepest + max(112, noise) / 2), max(strong, steepest + max(112, noise)))
}

fn has_shading(picture: Grid) -> Bool {
  for y in 0..picture.height {
    for x in 0..picture.width {
      for next in [picture.at(x + 1, y), picture.at(x, y + 1)] {
        if (next - picture.at(x, y)).abs() == 1 { return true }
      }
    }
  }

  false
}

fn noise_margin(picture: Grid) -> Int {
  var margins = List<Int>()
  for y in 0..picture.height - 1 by 2 {
    var twists = List<Int>()
    for x in 0..picture.width - 1 {
      upper = picture.at(x + 1, y) - picture.at(x, y)
      lower = picture.at(x + 1, y + 1) - picture.at(x, y + 1)
      twists.push((upper - lower).abs())
    }

    for run in twists.chunks(64) { margins.push(56 * run.sum() / run.size) }
  }

  usual = if margins.is_empty() { 0 } else { margins.sorted()[(margins.size - 1) / 2] }
  specks = speck_heights(picture)
  if specks.is_empty() { usual } else { min(usual, 56 * 24 * specks.sum() / specks.size) }
}

// Whether over half of the pixels are in quiet blocks of 8 by 4, or at one level that fills such a
// block.
pub fn is_mostly_ground(picture: Grid) -> Bool {
  var others = copy picture, grounds = Set<Int>()
  for top in 0..=picture.height - 4 by 4 {
    for left in 0..=picture.width - 8 by 8 {
      levels = Grid(8, 4, (i, j) => picture.at(left + i, top + j)).values.sorted()
      if levels[0] == levels[31] { grounds.add(levels[0]) }
      if levels[31] - levels[0] > 24 { continue }
      for i in 0..32 { others.set(left + i % 8, top + i / 8, -1) }
    }
  }

  grounds.add(-1)
  grounds.any(
    ground => 2 * others.values.count(level => level == -1 or level == ground) > picture.values.size
  )
}

// Lists how far each inner pixel of the odd rows is above or below all that share a side with it.
pub fn speck_heights(picture: Grid) -> List<Int> {
  var heights = List<Int>()
  for y in 1..picture.height - 1 by 2 {
    for x in 1..picture.width - 1 { heights.push(speck_height(picture, x, y)) }
  }

  heights
}

fn speck_height(picture: Grid, x: Int, y: Int) -> Int {
  sides = sorted_sides(picture, x, y)
  (picture.at(x, y) - picture.at(x, y).clamp(sides[0], sides[3])).abs()
}

fn sorted_sides(picture: Grid, x: Int, y: Int) -> List<Int> {
  [(x - 1, y), (x + 1, y), (x, y - 1), (x, y + 1)].map(((i, j)) => picture.at(i, j)).sorted()
}

fn grain_margin(picture: Grid) -> Int { max(flat_margin(picture), area_margin(picture)) }

// If a picture has a flat area and the rest is grainy, its noise is also judged by the mean height
// of its faint specks, up to what a deviation of 10 would ask for.
pub fn flat_margin(picture: Grid) -> Int {
  (flat, uneven) = count_blocks(picture)
  if flat == 0 or 63 * flat < uneven { 0 } else { speck_margin(picture) }
}

// Returns how many 4 by 4 blocks are all one level, and how many aren't.
fn count_blocks(picture: Grid) -> (Int, Int) {
  blocks = Grid(picture.width / 4, picture.height / 4, (x, y) => {
    Int(
      Grid(4, 4, (i, j) => picture.at(4 * x + i, 4 * y + j)).values
        .all(level => level == picture.at(4 * x, 4 * y))
    )
  })

  (blocks.values.count(it => it == 1), blocks.values.count(it => it == 0))
}

fn speck_margin(picture: Grid) -> Int {
  (_, uneven) = count_blocks(picture)
  specks = faint_specks(picture)
  signs = specks.count(speck => speck.is_sign)
  if signs < 4 or signs < uneven / 24 or are_alike(specks) { return 0 }
  min(160 * specks.sum(speck => speck.height) / specks.size - 80, 56 * 16)
}

// In any picture, noise is also judged by the grainy area of 32 by 32 whose specks are highest.
pub fn area_margin(picture: Grid) -> Int {
  var highest = 0
  for _, specks in faint_specks(picture).group_by(speck => ((speck.x - 1) / 32, speck.y / 32)) {
    if specks.size < 32 or specks.count(speck => speck.is_sign) < 8 or are_alike(specks) {
      continue
    }

    highest = max(highest, 144 * specks.sum(speck => speck.height) / specks.size - 112)
  }

  min(highest, 56 * 16)
}

data Speck { x: Int, y: Int, height: Int, is_sign: Bool }

fn are_alike(specks: [Speck]) -> Bool { specks.all(speck => speck.height == specks[0].height) }

fn faint_specks(picture: Grid) -> List<Speck> {
  var specks = List<Speck>()
  for y in 1..picture.height - 1 by 2 {
    for x in 1..picture.width - 2 {
      (here, next) = (speck_height(picture, x, y), speck_height(picture, x + 1, y))
      if here is not 1..=24 { continue }

      // It's beside another faint speck, and the levels around the two overlap. Or it's alone.
      (own, other) = (sorted_sides(picture, x, y), sorted_sides(picture, x + 1, y))
      is_pair = next is 1..=24 and max(own[0], other[0]) <= min(own[3], other[3])
      specks.push(Speck {
        x,
        y,
        height: here,
        is_sign: is_pair or (here <= 4 and own[0] == own[3]),
      })
    }
  }

  specks
}

fn otsu_split(sorted: [Int]) -> Int {
  total = sorted.sum()
  var low_sum = 0, best_score = i128(0), split = 0
  for cut in 1..sorted.size {
    low_sum += sorted[cut - 1]
    if sorted[cut - 1] == sorted[cut] { continue }
    (low, high) = (low_sum / cut, (total - low_sum) / (sorted.size - cut))
    score = i128(cut) * (sorted.size - cut) * (high - low) * (high - low)
    if score > best_score { (best_score, split) = (score, (low + high) / 2) }
  }

  split
}

pub fn thin(crests: Grid) -> Grid {
  weakest_first = crests.pixels().sorted_by(((x, y)) => (crests.at(x, y), y, x))
  var edges = copy crests, has_changed = true
  while has_changed {
    has_changed = false
    for (x, y) in weakest_first {
      if edges.has(x, y) and is_redundant(edges, x, y) {
        edges.set(x, y, 0)
        has_changed = true
      }
    }
  }

  edges
}

pub fn is_elbow(edges: Grid, x: Int, y: Int) -> Bool {
  (edges.has(x - 1, y) or edges.has(x + 1, y)) and (edges.has(x, y - 1) or edges.has(x, y + 1))
}

// A pixel is redundant if it's an elbow with an open side, and its neighbors connect without it.
fn is_redundant(edges: Grid, x: Int, y: Int) -> Bool {
  side_count = edges.neighbors(x, y).count(((i, j)) => i == x or j == y)
  if not is_elbow(edges, x, y) or side_count == 4 { return false }

  ring = Grid(3, 3, (i, j) => Int((i, j) != (1, 1) and edges.has(x + i - 1, y + j - 1)))
  connected_to(ring, ring.pixels()[..1]) == ring
}

// Returns the grid with only the pixels that connect to one of `seeds`.
pub fn connected_to(grid: Grid, seeds: [Pixel]) -> Grid {
  var reached = Grid(grid.width, grid.height, (_, _) => 0), pending = copy seeds
  while pending.pop() is some((x, y)) {
    if reached.has(x, y) { continue }
    reached.set(x, y, grid.at(x, y))
    pending.append(grid.neighbors(x, y))
  }

  reached
}

pub fn keep_connected(edges: Grid, strong: Int) -> Grid {
  connected_to(edges, edges.pixels().filter(((x, y)) => edges.at(x, y) >= strong))
}

// Removes the hairs from each junction that has two other branches, of which one starts strong.
pub fn trim(kept: Grid, strong: Int) -> Grid {
  var edges = copy kept
  for junction in junctions(kept) {
    var going = List<Pixel>(), others = List<Pixel>()
    for first in links(kept, junction) {
      if hair(kept, junction, first) is some(pixels) {
        going.extend(pixels)
      } else {
        others.push(first)
      }
    }

    if others.size < 2 or others.all(((x, y)) => kept.at(x, y) < strong) { continue }
    if others.size == 2 and touch(others[0], others[1]) {
      if others.any(((x, y)) => is_elbow(kept, x, y)) { continue }
      going.push(junction)
    }

    for (x, y) in going { edges.set(x, y, 0) }
  }

  edges
}

// A hair has up to two pixels. It has a free end that leads nowhere, or lies between two junctions
// that touch and aren't elbows.
fn hair(edges: Grid, junction: Pixel, first: Pixel) -> List<Pixel>? {
  var walked = Set<(Pixel, Pixel)>()
  branch = walk(edges, junction, first, edit walked)
  last = branch.points[branch.points.size - 1]
  pixels = copy branch.points[1..branch.points.size - Int(branch.ends_at_junction)]
  is_curled = touch(junction, last) and not [junction, last].any(((x, y)) => is_elbow(edges, x, y))
  leads_on = List
    .filled_by(25, i => (last.0 + i % 5 - 2, last.1 + i / 5 - 2))
    .any(((x, y)) => edges.has(x, y) and max((x - junction.0).abs(), (y - junction.1).abs()) > 3)
  is_hair = if branch.ends_at_junction { is_curled } else { not leads_on }
  if pixels.size is 1..=2 and is_hair { pixels } else { none }
}

fn touch(a: Pixel, b: Pixel) -> Bool { max((a.0 - b.0).abs(), (a.1 - b.1).abs()) == 1 }

// Joins each free end to another, if one or two pixels will do. If not, gives it the first pixel
// ahead of it that cleanly joins it to an outline. Each bridge is a 1.
pub fn bridge(kept: Grid) -> Grid {
  var edges = copy kept
  for (x, y) in kept.pixels() {
    [(behind_x, behind_y)] = edges.neighbors(x, y) else continue
    (i, j) = (2 * x - behind_x, 2 * y - behind_y)
    ahead = [(i, j), (i, j - 1), (i - 1, j), (i + 1, j), (i, j + 1)].filter(
      pixel => touch(pixel, (x, y)) and edges.is_inside(pixel)
    )
    if ways_to_ends(edges, (x, y), ahead).min_by(way => way.size) is some(way) {
      for (u, v) in way { edges.set(u, v, 1) }
      continue
    }

    for (u, v) in ahead {
      touched = edges.neighbors(u, v)
      if touched.size == 1 { continue }

      edges.set(u, v, 1)
      is_thick = touched.any(((a, b)) => is_elbow(edges, a, b) and links(edges, (a, b)).size < 3)
      if not is_thick and not is_elbow(edges, u, v) { break }
      edges.set(u, v, 0)
    }
  }

  edges
}

// Lists the ways of one or two pixels from a free end to another that it doesn't touch. Each starts
// with one of `ahead`, and touches no pixel but the end that it's next to.
fn ways_to_ends(edges: Grid, end: Pixel, ahead: [Pixel]) -> List<List<Pixel>> {
  var ways = List<List<Pixel>>()
  for (x, y) in ahead {
    others = edges.neighbors(x, y).filter(pixel => pixel != end)
    if is_far_end(edges, end, others) { ways.push([(x, y)]) }
    for (u, v) in List.filled_by(9, i => (x + i % 3 - 1, y + i / 3 - 1)) {
      is_free = others.is_empty() and edges.is_inside((u, v)) and not edges.has(u, v)
      if is_free and is_far_end(edges, end, edges.neighbors(u, v)) { ways.push([(x, y), (u, v)]) }
    }
  }

  ways
}

fn is_far_end(edges: Grid, end: Pixel, touched: [Pixel]) -> Bool {
  [other] = touched else return false
  other != end and not touch(other, end) and edges.neighbors(other.0, other.1).size == 1
}

pub data Chain {
  points: List<Pixel>,
  is_closed: Bool,
  starts_at_junction: Bool,
  ends_at_junction: Bool,
}

// A pixel is linked to each neighbor, apart from a diagonal one that a third pixel leads to.
pub fn links(edges: Grid, pixel: Pixel) -> List<Pixel> {
  (x, y) = pixel
  edges.neighbors(x, y)
    .filter(((i, j)) => i == x or j == y or not (edges.has(i, y) or edges.has(x, j)))
}

pub fn junctions(edges: Grid) -> List<Pixel> {
  edges.pixels().filter(pixel => links(edges, pixel).size >= 3)
}

pub fn chains(edges: Grid) -> List<Chain> {
  var found = List<Chain>(), walked = Set<(Pixel, Pixel)>()
  for start in edges.pixels() {
    choices = links(edges, start)
    if choices.size == 0 { found.push(mark(edges, [start])) }
    if choices.size == 2 { continue }
    for next in choices {
      if not walked.has((start, next)) { found.push(walk(edges, start, next, edit walked)) }
    }
  }

  // From the top of a loop, the way to go clockwise is to the right, and as high as possible.
  for start in edges.pixels() {
    next = links(edges, start).max_by(((x, y)) => (x, -y)) else continue
    if not walked.has((start, next)) { found.push(walk(edges, start, next, edit walked)) }
  }

  found
}

fn walk(edges: Grid, start: Pixel, second: Pixel, edit walked: Set<(Pixel, Pixel)>) -> Chain {
  var points: List<Pixel> = [start], from = start, to = second
  loop {
    points.push(to)
    walked.add((from, to))
    walked.add((to, from))
    onward = links(edges, to).filter(pixel => pixel != from)
    if to == start or onward.size != 1 { return mark(edges, points) }
    (from, to) = (to, onward[0])
  }
}

fn mark(edges: Grid, points: [Pixel]) -> Chain {
  (first, last) = (points[0], points[points.size - 1])
  Chain {
    points,
    is_closed: points.size > 1 and first == last,
    starts_at_junction: links(edges, first).size >= 3,
    ends_at_junction: links(edges, last).size >= 3,
  }
}
