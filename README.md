# outlines

A Stet package that finds the edges in a grayscale picture, and returns them as connected,
one-pixel-wide chains. It chooses its own thresholds, and uses only integers.

Add it to a program with `stet add PATH_TO_THIS_FOLDER local/outlines`.

```stet
import local/outlines

fn main() {
  // A bright square on a dark ground, 32 by 32, row by row.
  pixels = List.filled_by(32 * 32, i => {
    if 8 <= i % 32 < 24 and 8 <= i / 32 < 24 { u8(200) } else { u8(40) }
  })

  found = outlines.find(outlines.Picture(pixels, 32, 32))
  for chain in found.chains {
    start = chain.points[0]
    Console.print("{chain.points.size} points from {start.x},{start.y}, closed: {chain.is_closed}")
  }
}
```

| Name | What it is |
|-|-|
| `Picture(pixels, width, height)` | Borrows one byte for each pixel. Fails with a `PictureError` if the sizes don't fit. |
| `Picture.with_stride(pixels, width, height, stride)` | The same, for padded rows or a part of a larger picture. |
| `find(picture)` | Returns the `chains`, the `junctions` where they meet, and the `thresholds` that it chose. |
| `find(picture, bridge_gaps: true)` | Also fills one-pixel gaps. **Use this if junctions matter to you,** since a faint edge often stops just short of a bolder one. |
| `Chain` | Its `points` in order, and the marks `is_closed`, `starts_at_junction` and `ends_at_junction`. A closed chain has its first point again as its last. |

## Uneven light and faint edges
Shading is *gentle* if no two pixels that share a side differ by more than one gray level. It's never
an edge, because of one rule: **if a picture has any shading, both thresholds are raised above the
steepest that gentle shading can be, with a margin for its noise.** It counts as having shading if
two such pixels anywhere differ by exactly one level, as they do in nearly any camera frame.

- **The limit is one level per pixel,** across and down at once. Steeper shading may give chains.
- **A clean step on level ground needs 8 gray levels** if the picture has shading anywhere, and just
  2 if it has none. A slope that runs against a step takes up to 4 or 5 levels off it.
- A soft edge has to climb by a little over 2 levels per pixel somewhere. Noise asks for more
  contrast: a step needs about 12 levels in noise whose deviation is 3.
- Slight noise, such as 2 levels either way, adds no chains. The margin is five deviations, so
  Gaussian noise can still leave a few specks in millions of pixels of the steepest shading.
- Where shading is near its limit, a part of under about 24 levels may get a gap or a short hair.

## Demo
It draws closed chains in green, open ones in blue and junctions in red.

    stet build demo/main.stet -o tmp/demo
    tmp/demo > tmp/sample.svg             # its own sample
    tmp/demo photo.pgm > tmp/photo.svg    # your binary, 8-bit PGM file

## How it works
It's a Canny detector, with a file in src/ for each stage. The picture is divided into bands of rows,
which all the cores share, and each band into tiles that fit the fastest cache. The outlines are the
same on any number of cores. `STET_CORES=1` keeps a program to one.

1. **The survey** blurs each tile (5 by 5) and takes its Sobel gradient, with SIMD. It counts the
   strengths, measures the noise, and notes which small cells could hold an edge.
2. **The thresholds.** The strong one is Otsu's split of the strengths, raised if need be to clear
   the picture's background and noise. The weak one is halfway down to the background. Both are then
   raised to clear gentle shading, as above. If no pixel is strong, that's the end.
3. **The crests.** Only the cells that could hold an edge go through all three SIMD passes: the blur,
   the gradient, and one that keeps the gradient's crests, as a bit for each pixel.
4. The crests are thinned, weak ones that reach no strong one are dropped, and the rest are linked.

## Speed and memory
These are milliseconds for a camera frame with uneven light and noise, on a recent Xeon with
AVX-512, including the time to free the result. Bridging adds up to a tenth on print.

| Frame | 640 by 480, 4 cores | 4000 by 3000, 4 cores | 4000 by 3000, 1 core |
|-|-|-|-|
| An empty table | 0.1 | 1.3 | 4 |
| A few large parts | 0.2 | 2 | 6 |
| Thousands of small parts | 0.5 | 6 | 17 |
| Dense print | 0.5 | 9 | 25 |

With only AVX2 it takes about half as long again. A picture that's just a few pixels wide or high
is much slower for its size, since most of each tile is wasted.

Besides its result, a call needs one or two bits for each pixel, and at least 8 bytes for each row.
Each core also needs about 100 KB, and a few bits for each pixel of the band that it's working on.

    stet build bench/camera.stet -o tmp/camera && tmp/camera    # the frames above
    stet build bench/main.stet -o tmp/bench && tmp/bench        # from flat to all edges

## What's proved, and what's tested
**Proved:**
- A picture is accepted exactly when its sizes are from 0 to 2^31 - 1 and fit its pixels.
- Given the measured background and noise margin, the weak threshold is above the background and
  below the strong one, and the strong one clears the background by that margin. Measuring them is
  only tested.
- If shading was detected, the weak threshold is above a strength of 176, and the strong one clears
  that by the noise margin. Detecting shading, and that gentle shading is never stronger than 176,
  are only tested.

**Only tested:** all the rules in NOTES.md, on generated pictures. Among them, a weak pixel is kept
only when it connects to a strong one, a flat picture or gentle shading has no edges, and
brightening changes nothing. Each stage is compared with the plain integer version in
tests/plain.stet, with bands of several sizes, and so is the optimized build, on several cores and
up to 12 megapixels. That covers the shortcuts too, such as skipping calm cells. Discs, squares and
other known shapes are compared with their true outlines.

**Checked at run time:** the indexes and sums that the compiler couldn't prove safe.
