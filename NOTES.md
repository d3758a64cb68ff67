# Notes

## Open questions
- Should small gaps be bridged? Where a faint edge runs into a bolder one, its crest can stop a
  pixel or two short. SPEC.md keeps "only the crest", so no pixel is invented, and such a chain
  has a free end there instead of a junction.

## Rules that must always hold
1. A weak edge pixel is kept only when it connects to a strong one.
2. A flat picture has no edges.
3. Brightening every pixel equally, without clipping, changes nothing.
4. The chains match a plain integer version exactly.
5. An outline is one pixel wide, and making it so never breaks it or opens a loop.
6. I can walk a chain from pixel to touching pixel, and no stretch of outline is lost or given twice.
7. Chains meet only at marked junctions, and a chain that comes back to its start is marked closed.
