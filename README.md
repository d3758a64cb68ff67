# outlines

A Stet package that finds the edges in a grayscale picture, and returns them as connected,
one-pixel-wide chains. It chooses its own thresholds.
