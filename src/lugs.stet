// Decides which lugs are too small or too narrow to keep once they've been trimmed.
import ./discs { Width, has_disc }
import ./region { Region }

// What's left of one lug's top, in connected pieces.
pub data Trimmed { kept: List<Region>, removed: List<Region> }

// What each piece of a trimmed lug needs, in pixels. With no width, only its area is judged.
pub data Limits { area: Int, width: Width? = none }

spec fn is_sound(piece: Region, limits: Limits) -> Bool {
  piece.area() >= limits.area
    and if limits.width is some(width) { has_disc(piece, width) } else { true }
}

fn Limits.allow(self, piece: Region) -> Bool {
  claim result == is_sound(piece, self)

  if piece.area() < @area { return false }
  width = @width else return true
  discs.fits(piece, width)
}

// `room` is where the lug's top may be. A lug that's untouched is as its designer meant it, so it's
// kept however small or narrow it is.
pub fn trim(top: Region, room: Region, limits: Limits) -> Trimmed {
  claim every piece in result.kept { piece == top or is_sound(piece, limits) }
  claim every piece in result.removed { piece.spans.is_empty() or not is_sound(piece, limits) }

  // No piece goes missing from both lists.
  claim if top.intersection(room) != top and not top.intersection(room).spans.is_empty() {
    every piece in top.intersection(room).pieces() {
      result.kept.has(piece) or result.removed.has(piece)
    }
  }

  // Each pixel that has room is kept or removed, and not both. No other pixel is either.
  claim every x: Int, y: Int {
    is_kept = any piece in result.kept { piece.has(x, y) }
    is_removed = any piece in result.removed { piece.has(x, y) }
    (is_kept or is_removed) == (top.has(x, y) and room.has(x, y)) and not (is_kept and is_removed)
  }

  // A lug never just vanishes: some of it is kept, or it's listed.
  claim not result.removed.is_empty() or any piece in result.kept { not piece.spans.is_empty() }

  claim if room.has_all(top) and not top.spans.is_empty() {
    result.kept == [top] and result.removed.is_empty()
  }

  claim room.has_all(top) or every piece in result.kept { is_sound(piece, limits) }

  remains = top.intersection(room)
  proof region.same_pixels(remains.spans, top.spans)

  // An empty piece stands for the lug, so that it's still listed.
  if remains.spans.is_empty() { return Trimmed { kept: [], removed: [remains] } }
  if remains == top { return Trimmed { kept: [remains], removed: [] } }
  pieces = remains.pieces()
  prove remains.has(remains.spans[0].start, remains.spans[0].y)
  var trimmed = Trimmed { kept: [], removed: [] }
  for at, piece in pieces {
    invariant every kept in trimmed.kept { pieces.has(kept) and is_sound(kept, limits) }
    invariant every lost in trimmed.removed { pieces.has(lost) and not is_sound(lost, limits) }
    invariant every done in pieces[..at] { trimmed.kept.has(done) or trimmed.removed.has(done) }

    if limits.allow(piece) { trimmed.kept.push(piece) } else { trimmed.removed.push(piece) }
  }

  trimmed
}
