# Reviews

## 2027-01-07, at 0382fab
Five bugs. The figures are from the library without bridging, and the demo shows each bug too. No
number is given for `faintest` unless one is named. Noise is Gaussian, and added before rounding and
clipping. Rules are numbered as in NOTES.md.

### Bugs, worst first
1. **Texture in well under half of a picture hides a black part on white.**
   - Input: 320 by 240, white (255), with a black disc within 40 of (240, 120). Columns 34 to 157,
     which are 39% of the picture, are dithered gray: 255 where x + y is odd, and 0 elsewhere.
   - Right: a closed chain around the disc. By rule 11, a bold part on a flat ground is never taken
     for noise, and only texture that fills over half of a picture may count as noise.
   - Got: no chains at all. The strong threshold is 13164, above any step's strength. The disc is found
     if the same strip is moved to columns 0 to 123, or if rows and columns are swapped.
   - It takes less with several strips. In 640 by 480, dither where x < 448 and 16 <= x % 64 < 32
     (18% of the picture) hides a disc of 127 within 60 of (540, 240).
2. **An empty frame that's mostly blacked out or burnt out gives hundreds of chains.**
   - Input: 640 by 480, with light max(-4, 100 - 0.6 r), where r is the distance from (320, 240), and
     noise of deviation 8. That's a gentle glow on a dark ground, and 53% of the pixels are 0.
   - Right: no chains, by rule 10.
   - Got: 311 to 402 chains in each of 10 seeds, and as many with `faintest: 10`. With -8 in place of
     -4 there are none. With -2.5 and a deviation of 5 there are 50 to 91. The same frame burnt out,
     min(259, 155 + 0.6 r), gives 285 to 415.
   - README.md admits that with too few flat blocks "the rule does nothing", but rule 10 has no such
     exception, and neither page says that it costs more than a stray chain.
3. **A blacked-out frame gives thousands of chains if its levels have been doubled,** as by digital
   gain or a 7-bit sensor.
   - Input: 640 by 480, with light -2 and noise of deviation 2, so that 89% of the pixels are 0. Then
     double every pixel, which makes the deviation 4. No pixel is above 14.
   - Right: no chains, by rule 10. There are none before the doubling.
   - Got: 2438 to 2541 chains in each of 5 seeds. The thresholds fall from 256 and 337 to 32 and 64,
     though the noise is twice as strong.
   - Likewise, light 4 - r^2 / 2000 with a deviation of 8, rounded to multiples of 4 as by a 6-bit
     sensor, gives over 9000 chains, and over 150 with `faintest: 10`.
4. **A disc with a rim 8 pixels wide is usually not one loop.**
   - Input: 120 by 120, with levels 40 + 160 clamp((35 - r) / 8 + 0.5, 0, 1), where r is the distance
     from (60, 60).
   - Right: one closed chain. README.md says "A disc whose rim is an even ramp 8 pixels wide is one
     loop."
   - Got: 10 open chains and no closed one, with or without bridging, so there's no area or center.
     Of 54 such discs, with radii of 15 to 80 and contrasts of 40 to 255, 34 weren't one loop. With a
     rim of 7 pixels one wasn't, and with 4 to 6 all were.
5. **A slanted step of 8 levels is missed in a 3 by 3 picture.** This one is slight.
   - Input: the rows 40 40 43, 40 41 47 and 40 45 48. That's a sharp step from 40 to 48 at 30 degrees.
   - Right: a chain, by rule 9, which names that size.
   - Got: none, as at 13 of 120 angles. Steps through the middle of larger pictures were all found,
     but one of 8 that clips 2 or 3 pixels off a corner of 40 by 40 can be missed too.

### Named gaps that could hurt a user, for the owner to decide
- **A small patch of soft texture overrules `faintest` everywhere.** In 200 by 100, take a ground of
  100, with 120 where x >= 150. Add 10 sin(2 pi x / 3) sin(2 pi y / 3) where x < 30 and y < 30. With
  `faintest: 20` there are no chains, though the picture has no noise and the step is 120 pixels from
  the patch. The ticket asks for that step. This is NOTES.md's second open question.
- **A number under 8 isn't obeyed for a slanted edge.** A clean one of 4, 5 or 6 levels, at 29 degrees,
  is missed with that same number. This is the first open question.
- **A clean edge that leaves by a corner forks there.** In 32 by 32, 40 where x < y, 120 where x = y
  and 200 elsewhere gives 5 chains and 2 junctions. NOTES.md only warns of edges that run along the
  border.
- **A part that's well out of focus may have no closed outline.** A disc of contrast 40, blurred with
  a deviation of 6 pixels, gave 14 to 16 chains at three of four radii. Up to 4 pixels, all were loops.

### What was tried, and held
- 3000 patterns that are full of ties, up to 140 wide and 193 high, with and without bridging and a
  number. Outlines and measures matched the plain version. A separate check agreed on touching points,
  repeated steps, junctions, closed marks, lengths and areas.
- 22,000 upright and level steps in pictures from 3 by 3 up, and 24,000 straight edges at any angle,
  for rules 9, 16 and 19. The worst place was off by 0.03, and the worst direction by 1.2 degrees.
- 1500 discs and 1500 bars, for loops, the brighter side and README.md's figures for curves. Four
  bars, 1 or 2 pixels wide, had a spur. Also soft straight edges, fading edges and strips of noise.
- Spirals, snakes, checks and random pixels, at 4000 by 3000 and 40 by 300,000. None panicked, and the
  demo took at most 4 s, for 12 million chains.
- The demo, with odd file names, a link, a pipe, files that are empty, cut short or doubled, sizes of 0
  and too large, and bad options.
