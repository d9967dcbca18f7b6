// Helpers for tests, which write small regions as text or build them from generated values.
import ./region { Grid, Region, Span }

pub const small_grid = Grid { width: 12, height: 12 }

pub type SmallPosition = Int where 0 <= it < 12

// A rectangle within small_grid, by two opposite corners.
pub data Patch { x0: SmallPosition, y0: SmallPosition, x1: SmallPosition, y1: SmallPosition }

pub fn Patch.has(self, x: Int, y: Int) -> Bool {
  min(@x0, @x1) <= x <= max(@x0, @x1) and min(@y0, @y1) <= y <= max(@y0, @y1)
}

pub fn region_of(patches: [Patch]) -> Region {
  var spans = List<Span>()
  for patch in patches {
    for y in min(patch.y0, patch.y1)..=max(patch.y0, patch.y1) {
      spans.push(Span { y, start: min(patch.x0, patch.x1), end: max(patch.x0, patch.x1) + 1 })
    }
  }

  Region.of(spans)
}

// Returns the pixels of the grid that pass the test.
pub fn region_where(grid: Grid, is_in: fn(Int, Int) -> Bool) -> Region {
  var spans = List<Span>()
  for y in 0..grid.height {
    for x in 0..grid.width {
      if is_in(x, y) { spans.push(Span { y, start: x, end: x + 1 }) }
    }
  }

  Region.of(spans)
}

// Reads rows such as ".##. #..#", in which # is a pixel of the region.
pub fn sketch(picture: Str) -> Region {
  rows = picture.words().list()
  region_where(Grid { width: rows[0].size, height: rows.size }, (x, y) => rows[y][x] == '#')
}

pub fn covers(region: Region, x: Int, y: Int) -> Bool {
  region.spans.any(span => span.y == y and span.start <= x < span.end)
}
