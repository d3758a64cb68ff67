// A slanted crest comes out as a staircase. Thinning removes its elbows, to leave it one pixel
// wide. The weakest go first, so that those closest to the true edge remain, and ties go in reading
// order. Removing a pixel never makes an elbow, so the first ones are the only ones there will be.
//
// Whether an elbow goes depends only on the pixels that touch it. So nearly all are decided within
// their strip, with vectors, and most of the rest within their band. Only the groups that reach a
// seam wait for the whole picture.

import masks
import ./bands { Band }
import ./bitmap { Bitmap, Index, block_words }
import ./gradient { Strength }
import ./neighbors
import ./strips { Plane, Row, Strip, strip_pitch }
import ./tiles { lanes }

pub data Elbow { index: Index, strength: Strength }

// Each round removes an elbow from every staircase. The few that need more are left for later.
const max_rounds = 4

// Room for thinning one strip.
pub type Thinner {
  elbows: Plane = Plane {},
  // The elbows that aren't simple.
  tangled: Plane = Plane {},
  // The strip's own pixels that don't touch a tangled elbow.
  free: Plane = Plane {},
  // The pixels whose turn comes before that of the one to their right, or the one below.
  before_right: Plane = Plane {},
  before_below: Plane = Plane {},
}

pub fn Thinner.new() -> Thinner { Thinner {} }

// Removes elbows from a strip that are sure to go. An elbow is simple if it has just two sides, and
// nothing on the diagonal opposite them. Then it goes unless one of those sides goes first. So it
// can go now if neither is an elbow with an earlier turn, and no tangled elbow could notice.
pub simd fn Thinner.thin_strip(edit self, edit strip: Strip) {
  if not @find_tangles(strip) { return }
  @find_order(strip)

  (top, bottom) = (Row(strip.own.top - strip.top), Row(strip.own.bottom - strip.top))
  @free.set_rows(top, bottom, i => {
    near = @tangled.row(i - 1) | @tangled.row(i) | @tangled.row(i + 1)
    strips.own_bits & ~(near | (near <<% 1) | (near >> 1))
  })

  for i in bottom..bottom + block_words { @free.set_row(i, 0) }
  for _ in 0..max_rounds {
    var removed = [u64(0); block_words]
    for first in top..bottom by block_words {
      var kept = [u64(0); block_words]
      for k in 0..block_words {
        going = @ready(first + k)
        kept[k] = strip.crests.row(first + k) & ~going
        removed[k] |= going
      }

      for k in 0..block_words { strip.crests.set_row(first + k, kept[k]) }
    }

    if removed.all(bits => bits == 0) { return }
    @elbows.set_rows(1, strip.row_count - 1, i => elbows_in(strip, i))
  }
}

// Fills in `elbows` and `tangled`, and returns whether there are any elbows.
inline fn Thinner.find_tangles(edit self, strip: Strip) -> Bool {
  var any = [u64(0); block_words]
  for first in 1..strip.row_count - 1 by block_words {
    var elbows = [u64(0); block_words], tangled = [u64(0); block_words]
    for k in 0..block_words {
      i = first + k
      (north, here, south) = (strip.crests.row(i - 1), strip.crests.row(i), strip.crests.row(i + 1))
      (west, east) = (here <<% 1, here >> 1)
      opposite = (east & ((north & (south <<% 1)) | (south & (north <<% 1))))
        | (west & ((north & (south >> 1)) | (south & (north >> 1))))
      elbows[k] = elbows_in(strip, i)
      tangled[k] = elbows[k] & ((west & east) | (north & south) | opposite)
      any[k] |= elbows[k]
    }

    for k in 0..block_words { @elbows.set_row(first + k, elbows[k]) }
    for k in 0..block_words { @tangled.set_row(first + k, tangled[k]) }
  }

  not any.all(bits => bits == 0)
}

inline fn Thinner.find_order(edit self, strip: Strip) {
  for i in 1..strip.row_count - 1 {
    rows = strip.strengths[i * strip_pitch..][..2 * strip_pitch]
    for half in 0..2 {
      at = half * lanes
      @before_right.set_half(i, half, masks.bitmask_x32(k => rows[at + k] <= rows[at + k + 1]))
      @before_below.set_half(
        i,
        half,
        masks.bitmask_x32(k => rows[at + k] <= rows[at + k + strip_pitch]),
      )
    }
  }
}

// Returns the elbows of a row that can go now. The row after the strip's last may hold an earlier
// strip's bits, which can only make an elbow wait.
inline fn Thinner.ready(self, i: Row) -> u64 {
  (above, here, below) = (@elbows.row(i - 1), @elbows.row(i), @elbows.row(i + 1))
  waiting = ((here & @before_right.row(i)) <<% 1)
    | ((here >> 1) & ~@before_right.row(i))
    | (above & @before_below.row(i - 1))
    | (below & ~@before_below.row(i))
  here & @free.row(i) & ~waiting
}

// Adds a strip's own elbows to `elbows`, with their indexes in `edges`.
pub simd fn list_elbows(strip: Strip, edges: Bitmap, edit elbows: List<Elbow>) {
  strip.each_own(
    i => elbows_in(strip, i),
    (i, bit) => {
      elbows.push(Elbow {
        index: edges.index_of(strip.point(i, bit)),
        strength: strip.strengths[i * strip_pitch + bit],
      })
    },
  )
}

inline fn elbows_in(strip: Strip, i: Row) -> u64 {
  here = strip.crests.row(i)
  here & ((here <<% 1) | (here >> 1)) & (strip.crests.row(i - 1) | strip.crests.row(i + 1))
}

// Thins a band's own `edges`, apart from the elbows that its other side could affect. Returns
// those.
pub simd fn thin_band(edit edges: Bitmap, band: Band, take elbows: List<Elbow>) -> List<Elbow> {
  if elbows.is_empty() { return elbows }

  var inner = edges.blank_copy(), pending = List<Index>()
  (inner_start, inner_end) = (edges.row_start(band.top + 1), edges.row_start(band.bottom - 1))
  for elbow in elbows {
    if inner_start <= elbow.index < inner_end {
      inner.add(elbow.index)
    } else {
      pending.push(elbow.index)
    }
  }

  inner.remove_connected(edit pending)
  waiting = elbows.filter(elbow => not inner.has(elbow.index))
  elbows.retain(elbow => inner.has(elbow.index))
  thin(edit edges, elbows)
  waiting
}

// Removes the redundant ones of `elbows` from `edges`.
pub simd fn thin(edit edges: Bitmap, take elbows: List<Elbow>) {
  // A pixel only goes if it's redundant at that moment, so no outline is broken or opened.
  claim before Bitmap.remove(from, index) { neighbors.is_redundant(from.neighborhood(index)) }
  claim (old edges).has_all_of(edges)

  // Any that's still an elbow afterward is a junction.
  claim every elbow in old elbows {
    is_gone(edges, elbow.index) or is_junction(edges, elbow.index)
  }

  elbows.retain(elbow => is_elbow(edges, elbow.index))
  prove every elbow in old elbows { elbows.has(elbow) or is_gone(edges, elbow.index) }
  elbows.sort_by_int(elbow => elbow.index)
  elbows.sort_by_int(elbow => elbow.strength)

  // One that goes can make another redundant that was needed, so they're tried until none goes.
  loop {
    invariant (old edges).has_all_of(edges)
    invariant every elbow in old elbows { elbows.has(elbow) or is_gone(edges, elbow.index) }

    var needed = List<Elbow>()
    spec before = edges
    for i, elbow in elbows {
      invariant before.has_all_of(edges)
      invariant every tried in elbows[..i] { needed.has(tried) or is_gone(edges, tried.index) }
      invariant needed.size <= i
      invariant needed.size < i or every tried in needed { is_junction(edges, tried.index) }

      if neighbors.is_redundant(edges.around(elbow.index)) {
        edges.remove(elbow.index)
      } else if is_elbow(edges, elbow.index) {
        needed.push(elbow)
      }
    }

    if needed.size == elbows.size { return }
    elbows = needed
  }
}

pub inline fn is_elbow(edges: Bitmap, index: Index) -> Bool {
  claim result == neighbors.is_elbow(edges.neighborhood(index))
  claim result or is_gone(edges, index)

  around = edges.around(index)
  neighbors.is_elbow(around)
}

// Whether a pixel has been removed, or is no longer an elbow.
spec fn is_gone(edges: Bitmap, index: Int) -> Bool {
  has_beside = edges.holds(index - 1) or edges.holds(index + 1)
  has_above_or_below = edges.holds(index - edges.stride()) or edges.holds(index + edges.stride())
  not (edges.holds(index) and has_beside and has_above_or_below)
}

spec fn is_junction(edges: Bitmap, index: Int) -> Bool {
  neighbors.is_junction(neighbors.links(edges.neighborhood(index)))
}
