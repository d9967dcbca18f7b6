// Remembers how thin and how thick each square tile of an image is, so that a wall needn't be
// followed to where it can't change anything.
import ./region { Grid, Position, Rect }

pub const side = 64

pub data Range { low: u16, high: u16 }

// A tile has no range until it's measured, or once it has been drawn on.
pub type Tiles { ranges: List<List<Range?>> }

// Nothing that's remembered rules out this thickness at this pixel.
pub spec fn Tiles.allow(self, x: Int, y: Int, pixel: u16) -> Bool {
  if @ranges.get(y / side) is some(row) and row.get(x / side) is some(some(range)) {
    range.low <= pixel <= range.high
  } else {
    true
  }
}

pub spec fn Tiles.describe(self, rows: [List<u16>]) -> Bool {
  every y, row in rows {
    every x, pixel in row { @allow(x, y, pixel) }
  }
}

pub fn Tiles.new(grid: Grid) -> Tiles {
  claim every x: Int, y: Int, pixel: u16 { result.allow(x, y, pixel) }

  row = List<Range?>.filled(grid.width.ceil_div(side), none)
  Tiles { ranges: List.filled(grid.height.ceil_div(side), row) }
}

// Forgets the tiles that some pixels of row y are in.
pub fn Tiles.forget(edit self, y: Position, start: Position, end: Position) {
  claim every i: Size, j: Size, pixel: u16 {
    if (old self).allow(i, j, pixel) or (j == y and start <= i < end) { @allow(i, j, pixel) }
  }

  if start < end {
    @ranges[y / side][start / side..end.ceil_div(side)].fill(none)
  }
}

// Returns the pixels of the tile that's so many across and down.
pub fn rect_of(across: Size, down: Size) -> Rect {
  (left, first_row) = (across * side, down * side)
  Rect { left, first_row, right: left + side - 1, last_row: first_row + side - 1 }
}

// Returns how many across and down the tiles are that have the rectangle's pixels on the grid.
pub fn covering(rect: Rect, grid: Grid) -> Rect {
  claim every x: Int, y: Int {
    if rect.has(x, y) and grid.has(x, y) { result.has(x / side, y / side) }
  }

  Rect {
    left: max(rect.left, 0) / side,
    first_row: max(rect.first_row, 0) / side,
    right: min(rect.right, grid.width - 1).floor_div(side),
    last_row: min(rect.last_row, grid.height - 1).floor_div(side),
  }
}

// Returns a range that has the thickness of each of a tile's pixels.
pub fn Tiles.range_of(edit self, across: Size, down: Size, rows: [List<u16>]) -> Range {
  proved require @describe(rows)
  claim @describe(rows)
  claim every y, row in rows {
    every x, pixel in row {
      if x / side == across and y / side == down { result.low <= pixel <= result.high }
    }
  }

  if @ranges[down][across] is some(known) { return known }
  tile = rect_of(across, down)
  var range = Range { low: 65_535, high: 0 }
  for y in tile.first_row..min(tile.last_row + 1, rows.size) {
    invariant every j in tile.first_row..y {
      every x, pixel in rows[j] {
        if x / side == across { range.low <= pixel <= range.high }
      }
    }

    range = widened(range, rows[y][tile.left..min(tile.right + 1, rows[y].size)])
  }

  @ranges[down][across] = range
  range
}

simd fn widened(range: Range, pixels: [u16]) -> Range {
  claim result.low <= range.low and range.high <= result.high
  claim every pixel in pixels { result.low <= pixel <= result.high }

  var low = range.low, high = range.high
  for pixel in pixels {
    low = min(low, pixel)
    high = max(high, pixel)
  }

  Range { low, high }
}
