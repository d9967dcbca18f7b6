// Finds whether a disc fits anywhere on a region, which is how a lug's width is judged.
part proofs/discs

import ./region { Region, Span }

// A disc's width, in pixels.
pub type Width = Int where 1 <= it <= 65_535

// The disc is those pixels of a square whose centers are within half its width of the square's.
spec fn is_in_disc(width: Int, column: Int, row: Int) -> Bool {
  (across, down) = (2 * column + 1 - width, 2 * row + 1 - width)
  0 <= column < width and 0 <= row < width and across * across + down * down <= width * width
}

// The region has all of the disc whose square has its first pixel at `left`, `first_row`.
spec fn is_disc_at(region: Region, width: Int, left: Int, first_row: Int) -> Bool {
  every row in 0..width {
    every column in 0..width {
      region.has(left + column, first_row + row) or not is_in_disc(width, column, row)
    }
  }
}

pub spec fn has_disc(region: Region, width: Int) -> Bool {
  any left: Int, first_row: Int { is_disc_at(region, width, left, first_row) }
}

pub fn fits(region: Region, width: Width) -> Bool {
  claim result == has_disc(region, width)

  prove every left: Int, first_row: Int {
    is_disc_at(region, width, left, first_row) == are_rows_at(region, width, left, first_row, width)
      and if is_disc_at(region, width, left, first_row) {
        region.has_run(left, first_row + width / 2, width)
      }
  } by {
    disc_is_its_rows(region, width, left, first_row)
  }

  region.spans.any(span => fits_along(region, width, span))
}

// Slides the disc to the right, with its middle row on the span. Each of its rows in turn pushes it
// on to where that row fits, until none has to.
fn fits_along(region: Region, width: Width, span: Span) -> Bool {
  claim result == any left in span.start..=span.end - width {
    are_rows_at(region, width, left, span.y - width / 2, width)
  }

  first_row = span.y - width / 2
  var left: Int = span.start
  while left + width <= span.end {
    invariant left >= span.start

    // The disc fits at no place that has been passed, so skipping ahead misses none.
    invariant every passed in span.start..left {
      not are_rows_at(region, width, passed, first_row, width)
    }

    tried = left
    for row in 0..width {
      invariant tried <= left <= span.end - width

      // A row only pushes the disc past places where that row doesn't fit.
      invariant every passed in span.start..left {
        not are_rows_at(region, width, passed, first_row, width)
      }

      invariant left > tried or are_rows_at(region, width, left, first_row, row)

      inset = inset_of(width, row)
      start = region.find_run(left + inset, first_row + row, width - 2 * inset) else return false
      left = start - inset
      if left + width > span.end { return false }
    }

    if left == tried { return true }
  }

  false
}

// Returns how many pixels at each end of the square's row aren't in the disc.
fn inset_of(width: Width, row: Int) -> Int {
  require 0 <= row < width
  claim result == exact_inset(width, row)

  down = 2 * row + 1 - width
  (width - (width * width - down * down).isqrt()) / 2
}
