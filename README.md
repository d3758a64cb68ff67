# outlines

This Stet package is for programs that measure or trace the parts in a grayscale picture. It finds
the picture's edges, and returns them as connected chains of pixels, one pixel wide. It can also
measure each chain's length, area and center to a fraction of a pixel. It chooses its own thresholds,
unless you say how faint an edge you want, and it works in whole numbers.

## Outlining and measuring a part
Add the package to your program with `stet add PATH_TO_THIS_FOLDER local/outlines`. Then make a
`Picture` of your pixels, and pass it to `measure`. This program draws a washer and measures it.

```stet
import local/outlines

fn main() {
  // A bright washer on a dark ground, 100 by 80, with a byte for each pixel, row by row.
  pixels = List.filled_by(100 * 80, i => {
    from_center = F64(i % 100 - 50).hypot(F64(i / 100 - 40))
    if 12.0 < from_center < 30.0 { u8(200) } else { u8(40) }
  })

  measured = outlines.measure(outlines.Picture(pixels, 100, 80), bridge_gaps: true)
  for chain in measured.measures {
    // Only a closed chain has an inside.
    inside = chain.inside else continue
    Console.print(if inside.is_brighter { "a part" } else { "a hole" })
    Console.print("  center: {in_pixels(inside.center.x)}, {in_pixels(inside.center.y)}")
    Console.print("  area: {in_pixels(inside.area)}, length: {in_pixels(chain.length)}")
  }
}

fn in_pixels(units: Int) -> Text { (F64(units) / F64(outlines.units_per_pixel)).to_fixed(1) }
```

It prints:

```text
a part
  center: 50.0, 40.0
  area: 2802.7, length: 188.0
a hole
  center: 50.0, 40.0
  area: 434.9, length: 74.0
```

The washer has two chains, one around its rim and one around its hole. A chain's area includes any
holes, so the metal's is the first less the second. Keep `bridge_gaps: true` if closed chains or
junctions matter to you, since it fills the small gaps that an outline can have.

## How far you can rely on it
Some rules are proved for every picture. `find` gives no chains if the picture is flat, or has only
gentle shading. `measure` measures every point, never puts its place more than a pixel away, across
or down, and never gives a negative area.

No proof says that an edge is found, that noise isn't outlined or that a measure is accurate. Those
are only tested, against shapes whose true outlines are known and against a plain version of the
package. So are the chains themselves, and that a call never panics. [Limits](#limits) says which
pictures are hard, and [the last section](#whats-proved-and-whats-tested) says just what's proved.

## The calls and their results
| Name | What it is |
|-|-|
| `Picture(pixels, width, height)` | Borrows one byte for each pixel. Fails with a `PictureError` if the sizes don't fit. |
| `Picture.with_stride(pixels, width, height, stride)` | The same, for padded rows or a part of a larger picture. |
| `find(picture)` | Returns the `chains`, the `junctions` where they meet, and the `thresholds` that it used. |
| `find(picture, bridge_gaps: true)` | Also fills [small gaps](#corners-and-gaps). |
| `find(picture, faintest: 40)` | Looks for steps of [40 gray levels or more](#saying-how-faint-an-edge-you-want), however bold the other edges are. |
| `Chain` | Its `points` in order, and the marks `is_closed`, `starts_at_junction` and `ends_at_junction`. A closed chain has its first point again as its last. |
| `measure(picture)` | Returns the same `outlines` as `find`, and `measures` for each chain. It takes `bridge_gaps` and `faintest` too. |

`measures[i].points[k]` is for `outlines.chains[i].points[k]`. Places and lengths are in 256ths of a
pixel, and areas in 256ths of a square pixel. The center of pixel (x, y) is the place (256 x, 256 y).

| Of | Name | What it is |
|-|-|-|
| A point | `place` | Where the edge really passes it. |
| | `strength` | On the same scale as the thresholds. A clean step has 40 for each gray level. |
| | `direction` | A step `across` and a step `down`, from the dark side to the bright one. |
| | `is_bridge` | It only bridges a gap, so no edge was found there. Leave it out of a fit. |
| A chain | `length` | Along straight lines from place to place. |
| | `inside` | None unless it's closed. Then it has the `area` and `center` of the polygon through the places, and `is_brighter`, which is false if it's darker inside than just outside. |

**A loop that's tangled, thin or mixed is settled by its net sum.** Parts of the polygon that run
opposite ways count against each other, and so do stretches that are brighter and darker inside, by
how steep they are. If that leaves no center within the box around the places, the center is the
middle of that box. If it leaves neither side brighter, the inside counts as darker.

## Saying how faint an edge you want
`faintest` is the faintest step that you want, in gray levels. In a clean picture with an even
ground, a sharp, straight edge of that many levels or more is outlined, at any angle, if it's at least
8 pixels from any other. Such an edge of two thirds of the number, or less, is left out, and the cut
falls near four fifths. An outline that fades is followed down to about two fifths of the number. An
edge that stays within 2 pixels of the border, such as one that clips a corner, may be missed.

**The numbers from 1 to 255 are accepted.** That's the type `Contrast`. Any other is a mistake in the
calling program, which doesn't build if the compiler can tell, and otherwise panics at the call. So
check a number from outside first:

```
faintest = outlines.Contrast.of(number) else fail BadSetting {}
found = outlines.find(picture, faintest: faintest)
```

Don't leave out the `else`, since `faintest: none` is the same as giving no number.

**To choose one,** take the difference in level between your faintest part and its ground, where the
light is worst.

- Go lower for a soft edge or a thin line, which the blur weakens. A line that's one pixel wide counts
  for half of its contrast.
- Stay above the noise. Blurred or compressed noise isn't fully allowed for, so raise the number
  until an empty frame has no chains.

The strong threshold is 32 times the number, and the weak one 16 times. **They're still raised to
clear shading and camera noise,** as the limits below describe, and `thresholds` has the ones that were
really used. From 39 up, they're never raised.

## Limits
### How accurate the measures are
On a clean, straight edge of 50 levels or more, at any angle, a place is within 0.05 of a pixel and a
direction within 2 degrees. A clean step between two columns or rows is exactly halfway. Rounding
costs a chain at most one unit, or one part in 100,000 of its length. Other figures, in pixels:

- **In noise,** places are off by a root mean square of about 0.8 times the deviation over the
  contrast, so 0.03 for a deviation of 5 on a step of 120. The worst are off by 4 or 5 times that.
- **On tight curves,** the blur pulls places inward: by up to 0.11 at a radius of 12, 0.23 at 5 and
  0.35 at 3. So a disc or a hole measures about 6 square pixels too small, whatever its size, and its
  rim is short by 0.6%, 4% and 10% at those radii.
- **At corners,** the outline is cut. Within 3 pixels of a right angle, places are up to 0.8 off the
  sides, and it costs about 1 of length and 1.5 of area. Don't rely on places that near a junction.
- **Beside another edge** of the same contrast, nothing changes if it's 5 or more away. The sides of a
  thinner bar are each pushed outward: by up to 0.08 if it's 4 wide, 0.25 at 3, 0.65 at 2, and about 1
  at 1. Two steps the same way are pulled together, and may merge if they're 3 or less apart.
- **On a soft edge,** places are within 0.07 for a ramp up to 4 wide, and 0.35 at 6. On a wider one
  they can be off by more than a pixel.
- **In the outermost four rows and columns,** the border skews both places and directions.

### Corners and gaps
With bridging, a clean, solid part has one closed chain around it, however it's turned, if its corners
are all 30 degrees or more. That's been tried on parts about 50 pixels long, with a contrast of 160
levels or more. At 27 degrees, about one in 2000 has none.

- **Without bridging, such a part can stay open,** and then has no area or center. That happens at
  about one corner in five at 30 degrees, and less often at blunter ones.
- A faint edge that runs into a bolder one often stops just short, which leaves a free end instead of
  a junction.
- A bridge joins a free end to another across one or two pixels if it can, or else to the side of an
  outline across one. An edge with a quarter of the contrast of one that it runs into usually stops
  too far short for that.
- Hairs of one or two pixels are trimmed off strong outlines, with or without bridging, so that they
  don't split a loop into several chains.

### Uneven light
Shading is *gentle* if no two pixels that share a side differ by more than one gray level. It's never
an edge, because of one rule: **if a picture has any shading, both thresholds are raised above the
steepest that gentle shading can be, with a margin for its noise.** It counts as having shading if
two such pixels anywhere differ by exactly one level, as they do in nearly any camera frame, or in the
partly covered pixels of a faint, slanted edge. A [sign of noise](#camera-noise) counts too, since
coarse levels have no steps of one.

- **The limit is one level per pixel,** across and down at once. Steeper shading may give chains. So
  may the steps that coarse levels make of shading, if there's no noise at all.
- **A clean step on level ground needs 8 gray levels** if the picture has shading anywhere, and just
  2 if it has none. A smaller `faintest` can't lower that, so with any shading, one under 8 acts as 8
  does. A step of one level is never an edge.
- Gentle shading adds up to 4 or 5 levels to a step, or takes as many off if it runs against it.
- Slight noise, such as 2 levels either way, adds no chains. The margin is five deviations, so
  Gaussian noise can still leave a few specks in millions of pixels of the steepest shading.
- Where shading is near its limit, a part of under about 24 levels may get a gap or a short hair.

### Faint and soft edges
These limits are for the thresholds that the package chooses when you don't give `faintest`.

- **The thresholds are for the whole picture,** so bold edges can hide a shape that has under about a
  third of their contrast. Texture that has outlines of its own, such as bars 2 to 6 pixels wide, can
  hide one with up to three fifths.
- A soft edge has to climb by a little over 2 levels per pixel somewhere.
- A very soft edge may give several chains. A disc whose rim is an even ramp up to 6 pixels wide is
  one loop, and at 7 it nearly always is. At 8 about half are broken, and at 12 it's about 100 chains.
  A disc that's out of focus is a loop if the blur's deviation is up to 4 pixels, but often not at 6.

### Camera noise
Noise may be clipped, stronger where the light is, or in levels up to four apart, as after digital
gain. So there's one more rule, with or without `faintest`: **the thresholds clear the noise of the
picture's noisiest area, up to a deviation of about 10.** This allows for camera noise of a deviation
up to 8.

The picture is divided into areas of 32 by 32 pixels, and each is judged by the mean height of its
specks. A *speck* is a pixel that's brighter or darker than all four at its sides, and only those that
stand out by up to 24 levels count. An area counts if it's *grainy*: at least one pixel in 16 is a
speck, they aren't all one height, and there are several *signs of noise*. A sign is a bright speck
beside a dark one, or a lone pixel that's up to 4 levels off an even ground. Clean shapes, dots and
hairlines seldom make any, however bold they are.

- **The noisiest area has to be about 48 by 48 pixels to count,** or 64 by 64 to be sure of counting
  in full. A smaller patch that's much noisier than the rest may be outlined.
- **It can hide a step of up to about 27 levels, anywhere in the picture,** however little noise there
  is at the step. That's about 3 levels for each level of its deviation, plus 4, and more if the levels
  are coarse. A step needs about 12 levels in noise whose deviation is 3.
- **Texture may pass for that area, and hide as much.** Soft texture can if it's 2 pixels fine or less,
  and so can a dense tangle of soft hairlines. With `faintest`, just two that cross at a shallow angle
  may count, in a picture that has little else. A faint hairline makes the noise around it seem a
  little stronger.
- **If the picture has a flat area, less noise is enough,** since all its specks then count together.
  That's if at least one in 64 of its 4 by 4 blocks is all one level. The noise has to cover about 300
  pixels, in a strip at least 3 across, in a picture that's at least 4 wide and high.
- A stray chain is still possible: in about one frame in 500, at 640 by 480 and a deviation of 8.

### Heavy noise and bold texture
With `faintest`, heavier noise than that isn't allowed for, so it needs a number that clears it. With
no number it is, but only if it fills over half of the picture. So **texture over two fifths of a
picture or less never makes a bold part on a flat ground pass for noise,** wherever it lies, and even
if it's scattered in single pixels.

- **The ground has to be flat somewhere,** in a patch of 11 by 7 pixels. Hatching that leaves no such
  patch, or a thin cross in a picture under 20 by 20, may count as noise and leave no chains at all.
- On a ground that has shading, or noise of a deviation up to about 4, the same holds so long as the
  texture leaves over half of the picture's 8 by 4 blocks untouched.
- **Bold texture that fills over half of a picture may count as noise** in full, flat ground or not.
  Then it may get no outline, and nor may a bold part beside it.

## Demo
It draws closed chains in green, open ones in blue and junctions in red.

    stet build demo/main.stet -o tmp/demo
    tmp/demo > tmp/sample.svg             # its own sample
    tmp/demo photo.pgm > tmp/photo.svg    # your binary, 8-bit PGM file
    tmp/demo --measure photo.pgm > tmp/photo.svg
    tmp/demo --faintest 40 photo.pgm > tmp/photo.svg

With `--measure` it draws the chains through their places, and ends its report with a line for each,
in pixels: `chain 1: closed, length 59.91, area 250.53, center (15.50, 15.50), brighter inside`.

`--faintest N` goes before the file's name, on either side of `--measure`. Unless N is a whole number
from 1 to 255, the demo gives its usage message and exits with 2.

A file whose white level is 1 is a black and white mask, in which any byte above 0 is white. Other
files' gray levels aren't stretched. A comment that directly follows the white level is refused.

## How it works
It's a Canny detector, with a file in src/ for each stage. The picture is divided into bands of rows,
which all the cores share, and each band into tiles that fit the fastest cache. The outlines are the
same on any number of cores. `STET_CORES=1` keeps a program to one.

1. **The survey** blurs each tile (5 by 5) and takes its Sobel gradient, with SIMD. It counts the
   strengths, measures the noise, and notes which small cells could hold an edge. If the picture
   seems very noisy, it's read again to count its ground.
2. **The thresholds.** The strong one is Otsu's split of the strengths, raised if need be to clear
   the picture's background and noise. The weak one is halfway down to the background. Both are then
   raised to clear gentle shading, as above. A number from the caller replaces the split and the
   background. The rule for noise is in src/noise.stet. If no pixel is strong, that's the end.
3. **The crests.** Only the cells that could hold an edge go through all three SIMD passes: the blur,
   the gradient, and one that keeps the gradient's crests, as a bit for each pixel.
4. The crests are thinned, weak ones that reach no strong one are dropped, hairs are trimmed, and
   the rest are linked.
5. **The measures,** if they're asked for. The cores share the chains, and blur the pixels along each
   again. A parabola through three of the gradients across a point gives its place.

## Speed and memory
These are milliseconds for a camera frame with uneven light and noise, on a recent EPYC with
AVX-512, including the time to free the result. Bridging adds up to a tenth on print.

| Frame | 640 by 480, 4 cores | 4000 by 3000, 4 cores | 4000 by 3000, 1 core |
|-|-|-|-|
| An empty table | 0.1 | 0.9 | 3 |
| A few large parts | 0.1 | 1.5 | 4 |
| Thousands of small parts | 0.3 | 3.5 | 11 |
| Dense print | 0.3 | 5.5 | 18 |

With only AVX2 it takes about half as long again. A picture that's just a few pixels wide or high
is much slower for its size, since most of each tile is wasted. One with heavy noise or bold
texture takes up to about half as long again.

Besides its result, a call needs one or two bits for each pixel, and at least 8 bytes for each row.
Each core also needs about 100 KB, a few bits for each pixel of the band that it's working on, and
up to about 64 bytes for each point of the longest chain that it follows. Weak pixels that a band
can't settle by itself are listed too, so a picture that's full of faint edges needs more.

Measuring adds about 70 ns of one core's time for each point, so on 4 cores the large frames of
small parts and print take about 11 and 22 ms. Its result has 32 more bytes for each point and about
64 for each chain, and it keeps a set of the bridges while it works. `find` pays for none of that.

    stet build bench/camera.stet -o tmp/camera && tmp/camera    # the frames above
    stet build bench/main.stet -o tmp/bench && tmp/bench        # from flat to all edges
    stet build bench/measuring.stet -o tmp/measuring && tmp/measuring    # with and without measures

## What's proved, and what's tested
The rules are numbered as in NOTES.md. The proofs are about the tuned code, and cover the calls that
return.

**Proved of `find`, for every picture, with or without `faintest` and bridging:**
- A flat picture has no edges, and nor has one that's all gentle shading (part of rule 2).
- The weak threshold is above 0 and below the strong one. If there's shading anywhere, it's above
  176, the highest strength in a picture that's all gentle shading.
- With `faintest`, the weak and strong thresholds are the multiples of the number that are given
  above, unless the picture raises them. It never raises them past 624 and 1072 (part of rule 15).
  That's proved of `measure` too.

Those are the thresholds in the result. That the chains really go by them is only tested.

**Proved of `measure`, for every picture:**
- Every point of every chain has measures, and a chain has an `inside` exactly if it's closed.
- A place is within a pixel of its point, across and down, and never beyond the centers of the
  outermost pixels. A point that's marked as a bridge is at its pixel's center (rule 12).
- A pixel has the same measures wherever it appears (rule 11).
- Strengths, directions and places, apart from a bridge's place, equal the formulas in src/model.stet.
  Brightening changes none of those formulas' answers (part of rule 3).
- A direction is 0 both ways only if the strength is (rule 11).
- An area is never negative, and a center is within the box around the places (part of rule 14).

The rest is only tested: that the outlines are those of `find` (rule 10), which points are marked as
bridges, how accurate the measures are (rule 13), and the lengths, areas, centers and brighter sides.
They're compared with the plain version in tests/plain_measures.stet, and with known shapes.

**Proved of one stage at a time.** The stages are those in "How it works". That each one after the
survey is given the right pixels, and so that they keep these rules together, is only tested. The
*noise margin* is how much the strong threshold has to allow for noise. The proofs take it as
measured, and measuring it is only tested.

| Stage | What's proved | What's only tested |
|-|-|-|
| Pictures | One is accepted exactly when its sizes are from 0 to 2^31 - 1 and fit its pixels. It has the pixels and sizes that you gave. | |
| Blur and gradient | They equal the formulas in src/model.stet, whatever bytes lie between the rows. Brightening changes no gradient (part of rule 3). | Finding the crests from them. |
| Thresholds with no number | A step of one level is noticed exactly when there is one. The weak threshold is above the measured background. The strong one clears that, and any gentle shading, by the noise margin. | Measuring the background and Otsu's split. Taking signs of noise for shading. That the thresholds aren't too high. |
| Thresholds from a number (rules 15 and 16) | The strong one clears any gentle shading by the noise margin. For the same margin, a larger number never gives lower ones. A sharp step of two thirds of the number is never strong, and one of a quarter is never even weak. With no noise, a step of the whole number is strong, for numbers from 8 up, or from 2 with no shading. | That a sharp step has a strength of 37 to 43 for each level, which those proofs assume. That the noise margin is the same for any number, and is 0 in a clean picture. |
| Camera noise (part of rule 8) | Allowing for the noisiest area, or for a flat one, never asks for a noise margin above 896, which suits a deviation of 10. A flat area asks for none if no flat block was counted. **With no number, the usual measure of noise still applies, and has no such limit.** | Counting the flat blocks and the specks. That it asks for enough, and leaves clean pictures alone. That the usual measure is held to 896 where most of the picture is ground. |
| Skipping calm areas | The survey only ends a call early if no pixel is strong. The rows that it says to skip have no pixel that's even weak. | That all the other rows are searched. |
| Thinning (rule 4) | The last pass only removes an *elbow*, which is a pixel with one neighbor beside it and another above or below. It only does so if the elbow has an open side, and its neighbors hold together without it. Any that it tries, and that's still an elbow afterward, is a junction. | The vector pass before it, and choosing which elbows to try. That whole outlines and loops survive. |
| Dropping weak pixels (rule 1) | Of the weak pixels that it's given, it drops exactly those that connect to no other kind. A band drops none that reach its first or last row, and only keeps for good those that reach a pixel which is neither weak nor waiting to be thinned. | Listing the weak pixels and the elbows, and joining the bands. |
| Trimming | The test for a strong pixel agrees with the formulas in src/model.stet. | Which pixels go. That each outline stays thin, in one piece and with a strong pixel. |
| Bridging | It never removes a pixel. A gap at the side of an outline is only filled if it touches two pixels or more, and isn't an elbow. | Joining two free ends. That the bands together fill the same gaps as one pass would. |
| Linking (rules 5 and 6) | A walk along an outline reads each pixel's true neighbors. Given those, the tests for where a chain may start or stop are right. | The chains themselves. |

**Only tested:** rules 1, 3 to 9, 15 and 16 as a whole, and rule 2 in a picture that also
has a part or noise. Each stage is compared with the plain integer version in tests/plain.stet, of
which nothing is proved. Discs, squares, stars, bars and checks at any angle, and other known shapes
are compared with their true outlines. The scripts try the optimized build:

| Script | What it compares |
|-|-|
| test/full-size.sh | The outlines and measures of up to 12 megapixels with the plain version, packed and with padded rows. |
| test/full-size-narrow.sh | The same without AVX-512. |
| test/faintest.sh | The same with a number for the faintest step, on the processor's widest vectors. |
| test/seams.sh | The shortcuts at the seams of strips and bands with the plain version, in 170,000 cases. |
| test/any-cores.sh | 1, 2, 3 and 7 cores with all of them. It can't use more than the machine has. |

test/importer.sh checks that the example at the top passes `stet prove` in a program of its own, and
prints what's shown.

**Checked at run time:** the indexes and sums that the compiler couldn't prove safe. One that failed
would stop the caller's program. Only seven functions read your pixels: the blur, the three that
measure a band's noise, and the searches for shading, flat blocks and ground. They're proved
never to panic on any accepted picture, given rows and columns that are checked on every call. That
the rest of `find` and `measure` ends without a panic is only tested. That includes every width and
every height up to 530, and in slow/longest_sides.stet, which is run by hand, 2^31 - 1 columns and
2^28 rows.
