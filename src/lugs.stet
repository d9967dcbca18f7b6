// Decides which lugs are too small or too narrow to keep once they've been trimmed.
import ./discs { Width, has_disc }
import ./region { Region }

// What becomes of one lug's top. Each connected piece of it is kept or removed.
pub data Trimmed { kept: List<Region>, removed: List<Removal> }

spec fn Trimmed.lists(self, piece: Region) -> Bool {
  @kept.has(piece) or @removed.has(:too_small(piece)) or @removed.has(:too_narrow(piece))
}

// What was removed, and why. A piece that's both too small and too narrow counts as too small.
pub type Removal = nothing_left | too_small(Region) | too_narrow(Region)

spec fn Removal.has(self, x: Int, y: Int) -> Bool {
  self is :too_small(piece) | :too_narrow(piece) and piece.has(x, y)
}

// What each piece of a trimmed lug needs, in pixels. With no width, only its area is judged.
pub data Limits { area: Int, width: Width? = none }

spec fn is_sound(piece: Region, limits: Limits) -> Bool {
  piece.area() >= limits.area
    and if limits.width is some(width) { has_disc(piece, width) } else { true }
}

// `room` is where the lug's top may be. A lug that's untouched is as its designer meant it, so it's
// kept however small or narrow it is.
pub fn trim(top: Region, room: Region, limits: Limits) -> Trimmed {
  // Each removal gives its true reason.
  claim every removal in result.removed {
    match removal {
      :nothing_left => top.intersection(room).spans.is_empty()
      :too_small(piece) => piece.area() < limits.area
      :too_narrow(piece) => piece.area() >= limits.area and not is_sound(piece, limits)
    }
  }

  // No piece goes missing from both lists.
  claim if top.intersection(room) != top and not top.intersection(room).spans.is_empty() {
    every piece in top.intersection(room).pieces() { result.lists(piece) }
  }

  // Each pixel that has room is kept or removed, and not both. No other pixel is either.
  claim every x: Int, y: Int {
    is_kept = any piece in result.kept { piece.has(x, y) }
    is_removed = any removal in result.removed { removal.has(x, y) }
    (is_kept or is_removed) == (top.has(x, y) and room.has(x, y)) and not (is_kept and is_removed)
  }

  // A lug never just vanishes: some of it is kept, or it's listed.
  claim not result.removed.is_empty() or any piece in result.kept { not piece.spans.is_empty() }

  claim if room.has_all(top) and not top.spans.is_empty() {
    result.kept == [top] and result.removed.is_empty()
  }

  claim room.has_all(top) or every piece in result.kept { is_sound(piece, limits) }

  remains = top.intersection(room)
  proof region.same_pixels(remains.spans, top.spans)
  if remains.spans.is_empty() { return Trimmed { kept: [], removed: [:nothing_left] } }
  if remains == top { return Trimmed { kept: [remains], removed: [] } }

  pieces = remains.pieces()
  prove remains.has(remains.spans[0].start, remains.spans[0].y)
  var trimmed = Trimmed { kept: [], removed: [] }
  for piece in pieces {
    invariant every kept in trimmed.kept { pieces.has(kept) and is_sound(kept, limits) }
    invariant every removal in trimmed.removed {
      removal is :too_small(lost) | :too_narrow(lost)
        and pieces.has(lost)
        and not is_sound(lost, limits)
        and (removal is :too_small(_)) == (lost.area() < limits.area)
    }

    if piece.area() < limits.area {
      trimmed.removed.push(:too_small(piece))
    } else if limits.width is some(width) and not discs.fits(piece, width) {
      trimmed.removed.push(:too_narrow(piece))
    } else {
      trimmed.kept.push(piece)
    }
  }

  trimmed
}
