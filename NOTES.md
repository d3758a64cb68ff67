# Notes

## Rules that must always hold
### Outlines
1. A weak edge pixel is kept only when it connects to a strong one.
2. A flat picture has no edges, and gentle shading is never an edge, whatever its shape and the
   picture's size, and whether or not gaps are bridged. It's gentle if no two pixels that share a side
   differ by more than one level. This outranks a small number for the faintest step: in a picture
   with any shading, a number under 8 acts as 8 does. So a slanted edge of 7 levels or less may be
   missed, since its partly covered pixels count as shading.
3. The chains and their measures match a plain integer version exactly, on any processor and any
   number of cores. Brightening every pixel equally, without clipping, changes none of them. Both
   hold with or without a number for the faintest step.
4. An outline is one pixel wide, and making it so never breaks it or opens a loop.
5. I can walk a chain from pixel to touching pixel, and no stretch of outline is lost or given twice.
6. Chains meet only at marked junctions, and a chain that comes back to its start is marked closed.
7. A clean step of 8 gray levels or more, alone on an even ground, is found, in a picture of at
   least 3 by 3. A slanted one of just 8 levels needs 4 by 4, and one that cuts under 2 pixels deep
   off a corner is excused. That's if I give no number for the faintest step. With one, see rule 15.
8. Camera noise isn't outlined, and allowing for it hides no more than noise of a deviation of about
   10 would.
   - That's noise of a deviation up to 8, even where it's clipped, stronger where the light is, or in
     levels up to four apart. A perfectly flat area, of any gray level, says nothing about the noise
     of the rest, even where nine tenths of the picture is flat.
   - Noise may be outlined if it's stronger than the rest over less than about 48 by 48 pixels. On a
     flat ground, that's only if it's under 3 pixels across or about 300 in all. A picture under 4
     wide or high is excused.
   - This outranks a small number for the faintest step. Camera noise raises the thresholds above
     what the number asks for, and so does what passes for it in a clean picture: soft, fine texture,
     or soft hairlines that cross.
   - Texture over two fifths of a picture or less never makes a bold part on a flat ground pass for
     noise, however bold it is and wherever it lies. A ground is flat if it has a patch of 11 by 7
     pixels at one level. Bold texture that fills over half of a picture, or leaves no such patch, may
     count as noise.
9. With bridging, a clean, bold, solid part has a closed chain around it, however it's turned, if
   its corners are all 30 degrees or more. That's for 160 levels or more, and about 50 pixels long.

### Measures
10. Measuring gives the same outlines as finding does, and costs nothing unless I ask for it.
11. Every point gets measures, and its direction is 0 both ways only if its strength is. A pixel has
    the same measures wherever it appears, so chains that meet still meet, and closed ones stay closed.
12. A place is never more than one pixel from its point, across or down, and never beyond the
    centers of the picture's outermost pixels. A point that only bridges a gap is marked, and its
    place is its pixel's center.
13. On a clean, straight edge of 50 levels or more, alone on an even ground, each place is within a
    twentieth of a pixel of the true line, and each direction within 2 degrees. A clean step between
    two columns or rows is exactly halfway. The outermost four rows and columns are excused.
    A clean edge is a sharp one, whose pixels' levels go by how much of each is covered.
14. A chain's length, area and center are those of the lines through its places, to within one unit,
    or one part in 100,000 of a length, wherever it lies. An area is never negative, and a center is
    within the box around the places.

### A number for the faintest step
15. If I give the faintest step that I want, the thresholds go by that number, and not by how bold
    the picture's other edges are. In a clean picture, a sharp, straight edge of that many levels or
    more is outlined, at any angle, if it's at least 8 pixels from any other. Such an edge of two
    thirds of the number, or less, is left out. An outline that fades is followed some way further,
    but not where it's down to a quarter of the number. That's on even ground, since shading adds to
    a step or takes from it. Rules 2 and 8 come first.
16. For the same picture, a larger number never gives lower thresholds. The result gives the ones
    that were really used.

## Other rules that a user would notice
- The picture's border isn't an edge, so a shape that it cuts gives an open chain.
- A clean step between two pixels is marked on the left or upper one, unless that's in the picture's
  first column or row. Then it's marked on the other.
- Where an edge runs along the border, within 3 pixels of it, or leaves by a corner, its chain may
  be broken or forked.
- The blur is fixed, and can merge or lose details under three pixels across.
- Noise is judged from neighboring pixels, so it counts for less if it's been blurred or compressed,
  even with no number. It can't be judged at all in a picture that's one pixel wide or high, and only
  roughly in one that's under about 8 by 8.
- A picture that's been enlarged by repeating its rows or columns has no specks, so its noise isn't
  allowed for.
- A crossing may give several junctions close together, even a 2 by 2 block of them.
- A lone pixel is an open chain of one point. A picture with no pixels has no chains.
- Chains with an end or a junction come first, in the reading order of their first points. Loops
  with no junction follow, and each runs clockwise from the leftmost pixel of its top row.
- A loop through one junction is a closed chain. A loop through several is several open chains.
- A short branch that curls back around a pixel or so is trimmed as a hair. One that stops just short
  of another outline isn't.
- A bridge only joins outlines that were already kept, so it never saves a weak one.
