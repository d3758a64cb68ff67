// A slanted crest comes out as a staircase. Thinning removes its elbows, to leave it one pixel
// wide. The weakest go first, so that those closest to the true edge remain, and ties go in reading
// order. Removing a pixel never makes an elbow, so the first ones are the only ones there will be.
//
// Whether an elbow goes depends only on the pixels that touch it. So most are decided within their
// band, and only the groups that reach a seam wait for the whole picture.

import ./bands { Band }
import ./bitmap { Bitmap, Place }
import ./gradient { Strength }
import ./neighbors
import ./strips { Row, Strip, strip_pitch }

pub data Elbow { place: Place, strength: Strength }

// Adds a strip's own elbows to `elbows`, with their places in `edges`.
pub simd fn list_elbows(strip: Strip, edges: Bitmap, edit elbows: List<Elbow>) {
  strip.each_own(
    i => elbows_in(strip, i),
    (i, bit) => {
      elbows.push(Elbow {
        place: edges.place(strip.point(i, bit)),
        strength: strip.strengths[i * strip_pitch + bit],
      })
    },
  )
}

inline fn elbows_in(strip: Strip, i: Row) -> u64 {
  here = strip.crests.row(i)
  here & ((here <<% 1) | (here >> 1)) & (strip.crests.row(i - 1) | strip.crests.row(i + 1))
}

// Thins a band's own `edges`, apart from the elbows that its other side could affect. Returns
// those.
pub simd fn thin_band(edit edges: Bitmap, band: Band, take elbows: List<Elbow>) -> List<Elbow> {
  if elbows.is_empty() { return elbows }

  var inner = edges.blank_copy(), pending = List<Place>()
  (inner_start, inner_end) = (edges.row_start(band.top + 1), edges.row_start(band.bottom - 1))
  for elbow in elbows {
    if inner_start <= elbow.place < inner_end {
      inner.add(elbow.place)
    } else {
      pending.push(elbow.place)
    }
  }

  inner.remove_connected(edit pending, _ => {})
  waiting = elbows.filter(elbow => not inner.has(elbow.place))
  elbows.retain(elbow => inner.has(elbow.place))
  thin(edit edges, elbows)
  waiting
}

// Removes the redundant ones of `elbows` from `edges`.
pub simd fn thin(edit edges: Bitmap, take elbows: List<Elbow>) {
  elbows.retain(elbow => neighbors.is_elbow(edges.around(elbow.place)))
  elbows.sort_by_int(elbow => elbow.place)
  elbows.sort_by_int(elbow => elbow.strength)

  // One that goes can make another redundant that was needed, so they're tried until none goes.
  loop {
    size_before = elbows.size
    elbows.retain(elbow => {
      around = edges.around(elbow.place)
      if not neighbors.is_redundant(around) { return neighbors.is_elbow(around) }
      edges.remove(elbow.place)
      false
    })

    if elbows.size == size_before { return }
  }
}
