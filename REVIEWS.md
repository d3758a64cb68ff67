# Reviews

## 2027-01-07, at 0382fab
Five bugs. The figures are from the library without bridging, and the demo shows each bug too. No
number is given for `faintest` unless one is named. Noise is Gaussian, and added before rounding and
clipping. Rules are numbered as in NOTES.md.

### Bugs, worst first
1. **Texture in well under half of a picture hides a black part on white.**
   - Input: 320 by 240, white (255), with a black disc within 40 of (240, 120). Columns 34 to 157,
     which are 39% of the picture, are dithered gray: 255 where x + y is odd, and 0 elsewhere.
   - Right: a closed chain around the disc. By rule 11, a bold part on a flat ground is never taken
     for noise, and only texture that fills over half of a picture may count as noise.
   - Got: no chains at all. The strong threshold is 13164, above any step's strength. The disc is found
     if the same strip is moved to columns 0 to 123, or if rows and columns are swapped.
   - It takes less with several strips. In 640 by 480, dither where x < 448 and 16 <= x % 64 < 32
     (18% of the picture) hides a disc of 127 within 60 of (540, 240).
2. **An empty frame that's mostly blacked out or burnt out gives hundreds of chains.**
   - Input: 640 by 480, with light max(-4, 100 - 0.6 r), where r is the distance from (320, 240), and
     noise of deviation 8. That's a gentle glow on a dark ground, and 53% of the pixels are 0.
   - Right: no chains, by rule 10.
   - Got: 311 to 402 chains in each of 10 seeds, and as many with `faintest: 10`. With -8 in place of
     -4 there are none. With -2.5 and a deviation of 5 there are 50 to 91. The same frame burnt out,
     min(259, 155 + 0.6 r), gives 285 to 415.
   - README.md admits that with too few flat blocks "the rule does nothing", but rule 10 has no such
     exception, and neither page says that it costs more than a stray chain.
3. **A blacked-out frame gives thousands of chains if its levels have been doubled,** as by digital
   gain or a 7-bit sensor.
   - Input: 640 by 480, with light -2 and noise of deviation 2, so that 89% of the pixels are 0. Then
     double every pixel, which makes the deviation 4. No pixel is above 14.
   - Right: no chains, by rule 10. There are none before the doubling.
   - Got: 2438 to 2541 chains in each of 5 seeds. The thresholds fall from 256 and 337 to 32 and 64,
     though the noise is twice as strong.
   - Likewise, light 4 - r^2 / 2000 with a deviation of 8, rounded to multiples of 4 as by a 6-bit
     sensor, gives over 9000 chains, and over 150 with `faintest: 10`.
4. **A disc with a rim 8 pixels wide is usually not one loop.**
   - Input: 120 by 120, with levels 40 + 160 clamp((35 - r) / 8 + 0.5, 0, 1), where r is the distance
     from (60, 60).
   - Right: one closed chain. README.md says "A disc whose rim is an even ramp 8 pixels wide is one
     loop."
   - Got: 10 open chains and no closed one, with or without bridging, so there's no area or center.
     Of 54 such discs, with radii of 15 to 80 and contrasts of 40 to 255, 34 weren't one loop. With a
     rim of 7 pixels one wasn't, and with 4 to 6 all were.
5. **A slanted step of 8 levels is missed in a 3 by 3 picture.** This one is slight.
   - Input: the rows 40 40 43, 40 41 47 and 40 45 48. That's a sharp step from 40 to 48 at 30 degrees.
   - Right: a chain, by rule 9, which names that size.
   - Got: none, as at 13 of 120 angles. Steps through the middle of larger pictures were all found,
     but one of 8 that clips 2 or 3 pixels off a corner of 40 by 40 can be missed too.

### Named gaps that could hurt a user, for the owner to decide
- **A small patch of soft texture overrules `faintest` everywhere.** In 200 by 100, take a ground of
  100, with 120 where x >= 150. Add 10 sin(2 pi x / 3) sin(2 pi y / 3) where x < 30 and y < 30. With
  `faintest: 20` there are no chains, though the picture has no noise and the step is 120 pixels from
  the patch. The ticket asks for that step. This is NOTES.md's second open question.
- **A number under 8 isn't obeyed for a slanted edge.** A clean one of 4, 5 or 6 levels, at 29 degrees,
  is missed with that same number. This is the first open question.
- **A clean edge that leaves by a corner forks there.** In 32 by 32, 40 where x < y, 120 where x = y
  and 200 elsewhere gives 5 chains and 2 junctions. NOTES.md only warns of edges that run along the
  border.
- **A part that's well out of focus may have no closed outline.** A disc of contrast 40, blurred with
  a deviation of 6 pixels, gave 14 to 16 chains at three of four radii. Up to 4 pixels, all were loops.

### What was tried, and held
- 3000 patterns that are full of ties, up to 140 wide and 193 high, with and without bridging and a
  number. Outlines and measures matched the plain version. A separate check agreed on touching points,
  repeated steps, junctions, closed marks, lengths and areas.
- 22,000 upright and level steps in pictures from 3 by 3 up, and 24,000 straight edges at any angle,
  for rules 9, 16 and 19. The worst place was off by 0.03, and the worst direction by 1.2 degrees.
- 1500 discs and 1500 bars, for loops, the brighter side and README.md's figures for curves. Four
  bars, 1 or 2 pixels wide, had a spur. Also soft straight edges, fading edges and strips of noise.
- Spirals, snakes, checks and random pixels, at 4000 by 3000 and 40 by 300,000. None panicked, and the
  demo took at most 4 s, for 12 million chains.
- The demo, with odd file names, a link, a pipe, files that are empty, cut short or doubled, sizes of 0
  and too large, and bad options.

## 2027-01-07, at e84ee4b
A second look at the same code, where the review above didn't look. Six more bugs, with the same
conventions. *Drawn* is as in the ticket, with 16 by 16 samples.

### Bugs, worst first
1. **A clean, bold triangle with a sharp corner often has no closed outline,** and so no area or center.
   - Input: 100 by 100, with a ground of 40, and a triangle of 200 drawn with its corners at (20, 20),
     (80, 15) and (80, 45). The first is 27 degrees.
   - Right: one closed chain. It's a solid part of 900 square pixels, well clear of the border.
     NOTES.md says that the blur rounds corners and can lose small details, but neither page says that
     a corner can cost a part its loop.
   - Got: one open chain, from (22, 19) to (22, 22). It's open with bridging too.
   - Of 200 triangles 50 pixels long, at random angles, 63 had no closed chain with a tip of 30 degrees,
     and 19 had none even with bridging. At 20 degrees it was 91 and 22, at 45 it was 12 and 1, and at
     60 it was 2 and 2. `faintest: 20` changed none of those counts.
2. **Two clean hairlines that cross overrule `faintest`.**
   - Input: 128 by 64, with a ground of 100, and 120 where x >= 101. Two lines of 150, one pixel wide,
     are drawn where |(x - 32) cos a + (y - 32) sin a| < 0.5 and x < 63.5, for a of 20 and 40 degrees.
     Give `faintest: 20`.
   - Right: a chain along the step, by rule 19. The picture has no noise, and the step is sharp,
     straight and over 35 pixels from the lines.
   - Got: no chain there, and thresholds of 624 and 1072. With just the first line they're 320 and 640,
     and the step is found.
   - It was lost for 33 of 270 pairs of lines, 5 to 30 degrees apart. README.md says that clean
     hairlines "seldom count", and warns of a dense tangle, but the ticket and rule 19 have no such
     exception. The step was found when I extended this picture to 640 by 480.
3. **Bars hide a part that has over half of their contrast.**
   - Input: 400 by 100. Where x < 320, upright bars 4 pixels wide, of 30 and 230 in turn, as in a bar
     code. Elsewhere a ground of 30, with a disc of 150 within 25 of (360, 50).
   - Right: a closed chain around the disc, which has 60% of the bars' contrast. NOTES.md says that
     bold edges can hide a shape that has "under about a third". The bars aren't taken for noise, since
     each is outlined.
   - Got: the bars' 80 chains and no other, with a strong threshold of 5123. With bars only where
     x < 120, which is 30% of the picture, a disc of 130 is still lost, at half of their contrast.
4. **A black cross on white has no outline in a small picture.**
   - Input: 20 by 20, with 0 where x = y or x + y = 19, and 255 elsewhere.
   - Right: chains along the cross. By rule 11, a bold part on a flat ground is never taken for noise.
     It covers a tenth of the picture, and `faintest: 100` outlines it.
   - Got: no chains, with a strong threshold of 6220. It's the same at 12, 16 and 22 pixels square.
5. **A flat margin 2 pixels wide turns the noise into outlines, in a picture that's 66 wide.** This one
   is slight, since it needs that width, or 67 with a margin of 3.
   - Input: 66 by 480, with a level of 128, and noise of deviation 5 where x < 64.
   - Right: no chains, by rule 10. There are none at a width of 68.
   - Got: 62 to 88 chains in each of 10 seeds. If the margin is black, `faintest: 10` gives 23 to 38,
     where its edge is the only right one.
6. **Noise is outlined in a picture that's 3 pixels high or wide.** This one is slight too.
   - Input: 2000 by 3, with a level of 128, and noise of deviation 5 where x < 800.
   - Right: no chains. Rule 10 only excuses noise that's under 3 pixels across.
   - Got: 30 to 48 chains in each of 10 seeds. With 4 rows there are none.
   - Likewise, 3 by 1000 with noise of deviation 8 all over gives 151 to 178 chains with `faintest: 10`,
     and at most 3 with no number. With 4 columns there are none.

### Named gaps that could hurt a user, for the owner to decide
- **Noise that grows with the light, as a real sensor's does, is outlined.** In 640 by 480, take light
  m = max(10, 200 - 0.9 r), where r is the distance from the middle, and noise whose deviation is the
  square root of m / 10, so 1 to 4.5. That empty frame gives 99 to 142 chains, and 17 to 53 with
  `faintest: 10`. README.md takes the noise to be alike everywhere, but doesn't say what that costs.
- **Sparse hatching can hide everything.** In 320 by 240, take white with black wherever x + y or x - y
  is a multiple of 16, which is an eighth of the pixels. Put a disc of 128 within 40 of the middle.
  There are no chains at all. That's rule 11's "bold texture", but a user would call it a line drawing.
- **Bridging often misses the junctions that `faintest` brings in.** Draw a T in which a step from 30 to
  70 runs into an area of 230. With `faintest: 40` and bridging, there's no junction at 48 of 72 angles.
  README.md says to bridge if junctions matter.
- **Gentle shading moves the cut for `faintest`, both ways.** In 64 by 32, take 150 - x, plus 15 where
  x >= 32: 15 finds nothing. Take 50 + x, plus 16 there: 24 outlines it. README.md only mentions
  slopes for calls with no number, and doesn't say whether a shaded picture is "clean".
- **An enlarged frame is full of chains.** Noise of deviation 3 in 320 by 240, with each row and column
  doubled, gives about 800, and about 300 with `faintest: 10`. With 20 it gives none.

### What was tried, and held
- README.md's figures for places on soft edges, on thin bars, beside another edge, at right angles and
  in noise. Squares, pentagons and hexagons at every whole degree were each one loop. So were bold discs
  and squares with numbers as low as 2.
- 1500 faint edges 8 pixels from a bold one, at any angle, for both halves of rule 19.
- 600 views into larger pictures, against packed copies. A disc 9 million pixels across or down had the
  same length and area as one near the corner, and the right center.
- 200 calls at once, from tasks and from a parallel loop, against the same calls one at a time.
- 6000 repeating patterns, for slow thinning, bridging or linking. The slowest six took time in
  proportion to their size, and at most 0.3 s at 2400 by 2400.
- The demo's report of 30,000 chains through a stalled pipe, which lost no line, and a full disk.

I couldn't try rule 4 on ARM, since the toolchain here can't build for it.
