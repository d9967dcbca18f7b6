// Scan conversion of polygons, in exact integer arithmetic.
import ./region { Grid, Rect, Region, Span, max_side }

// Vertices are placed to a 256th of a pixel.
pub const subpixels = 256

// This keeps the product of two differences within an Int.
pub const max_coordinate = 1 << 29

pub type Coordinate = Int where -max_coordinate <= it <= max_coordinate

pub data Vertex { x: Coordinate, y: Coordinate }

// Returns the pixels whose centers are at most this many subpixels away, both across and along.
pub fn Vertex.centers_within(self, reach: Int) -> Rect {
  (x, y) = (@x - subpixels / 2, @y - subpixels / 2)
  Rect {
    left: (x - reach).ceil_div(subpixels),
    first_row: (y - reach).ceil_div(subpixels),
    right: (x + reach).floor_div(subpixels),
    last_row: (y + reach).floor_div(subpixels),
  }
}

// An edge's crossing of a row's center line. `x` is the first pixel whose center isn't left of it.
data Crossing { y: u16, x: u16, winding: i8 }

// Returns the grid's pixels whose centers the closed loops wind around (the nonzero rule). A center
// on a left or top edge is inside, so shapes that share an edge leave no gap and don't overlap.
pub fn fill(loops: [List<Vertex>], grid: Grid) -> Region {
  var crossings = List<Crossing>()
  for vertices in loops {
    for i, from in vertices {
      add_crossings(from, vertices[(i + 1) % vertices.size], grid, edit crossings)
    }
  }

  crossings.sort_by_int(crossing => Int(crossing.y) * (max_side + 1) + crossing.x)

  // The loops are closed, so the winding is back at 0 by the end of each row.
  var spans = List<Span>(), winding = 0, start = 0
  for crossing in crossings {
    if winding == 0 { start = crossing.x }
    winding += crossing.winding
    if winding == 0 and start < crossing.x {
      spans.push(Span { y: crossing.y, start, end: crossing.x })
    }
  }

  Region.of(spans)
}

fn add_crossings(from: Vertex, to: Vertex, grid: Grid, edit crossings: List<Crossing>) {
  winding = if from.y < to.y { i8(1) } else { i8(-1) }
  for_each_row(from, to, grid.height, (y, x) => {
    // A crossing beside the grid still counts, at the grid's edge.
    crossings.push(Crossing { y: u16(y), x: u16(x.ceil().clamp(0, grid.width)), winding })
  })
}

// The same as `fill`, but without any pixel that moving the loops by `margin` subpixels, both
// across and along, would uncover.
pub fn fill_core(loops: [List<Vertex>], grid: Grid, margin: Int) -> Region {
  var core = fill(loops, grid)
  for dx in [-margin, margin] {
    for dy in [-margin, margin] {
      moved = loops.map(vertices => vertices.map(at => Vertex { x: at.x + dx, y: at.y + dy }))
      core = core.intersection(fill(moved, grid))
    }
  }

  core
}

// Fills the loops so that no narrow part of them is lost between the pixels' centers.
pub fn fill_unbroken(loops: [List<Vertex>], grid: Grid) -> Region {
  filled = fill(loops, grid)
  missed = missed_pixels(loops, filled, grid)
  if missed.is_empty() { return filled }

  // Plain corners miss a pixel too. Adding it could push a lug off the shape that it just fits on.
  mended = Region.of(filled.spans + missed)
  is_cut_short = missed.any(pixel => not filled.is_near(pixel.start, pixel.y, 1))
  if is_cut_short or mended.pieces().size < filled.pieces().size { mended } else { filled }
}

// Returns the nearest pixel to each place where an edge crosses a row or a column, if no center
// there that's within a pixel of the edge is filled.
fn missed_pixels(loops: [List<Vertex>], filled: Region, grid: Grid) -> List<Span> {
  var missed = List<Span>()
  for vertices in loops {
    for i, from in vertices {
      to = vertices[(i + 1) % vertices.size]
      for_each_row(from, to, grid.height, (y, x) => {
        if not x.any_near(near => filled.contains(near, y)) {
          add_pixel(x.round(), y, grid, edit missed)
        }
      })

      for_each_row(from.transposed(), to.transposed(), grid.width, (x, y) => {
        if not y.any_near(near => filled.contains(x, near)) {
          add_pixel(x, y.round(), grid, edit missed)
        }
      })
    }
  }

  // A speck may cross no row or column at all.
  if filled.spans.is_empty() and missed.is_empty() and loops.first()?.first() is some(speck) {
    add_pixel(speck.x.ceil_div(subpixels) - 1, speck.y.ceil_div(subpixels) - 1, grid, edit missed)
  }

  missed
}

fn add_pixel(x: Int, y: Int, grid: Grid, edit spans: List<Span>) {
  if 0 <= x < grid.width and 0 <= y < grid.height { spans.push(Span { y, start: x, end: x + 1 }) }
}

fn Vertex.transposed(self) -> Vertex { Vertex { x: @y, y: @x } }

// An exact place along a row, in pixels from the first one's center.
data Fraction { numerator: Int, denominator: Int }

fn Fraction.ceil(self) -> Int { @numerator.ceil_div(@denominator) }

// Halfway between two centers it gives the first, which `fill` would cover too.
fn Fraction.round(self) -> Int { (@numerator - @denominator / 2).ceil_div(@denominator) }

// Tests the pixels whose centers are no more than a pixel away.
fn Fraction.any_near(self, test: fn(Int) -> Bool) -> Bool {
  next = @ceil()
  test(next - 1) or test(next) or (next * @denominator == @numerator and test(next + 1))
}

// Gives each of the first `rows` rows whose center line the edge crosses, and where it does.
fn for_each_row(from: Vertex, to: Vertex, rows: Int, visit: fn(Int, Fraction)) {
  (upper, lower) = if from.y < to.y { (from, to) } else { (to, from) }
  rise = lower.y - upper.y
  run = lower.x - upper.x
  for y in max(first_row_from(upper.y), 0)..min(first_row_from(lower.y), rows) {
    center = y * subpixels + subpixels / 2
    numerator = (upper.x - subpixels / 2) * rise + (center - upper.y) * run
    visit(y, Fraction { numerator, denominator: rise * subpixels })
  }
}

// Returns the first row whose center isn't above y.
fn first_row_from(y: Coordinate) -> Int { (y - subpixels / 2).ceil_div(subpixels) }
