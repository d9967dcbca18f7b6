// Scan conversion of polygons, in exact integer arithmetic.
import ./region { Grid, Region, Span, max_side }

// Vertices are placed to a 256th of a pixel.
pub const subpixels = 256

// This keeps the product of two differences within an Int.
pub const max_coordinate = 1 << 29

pub type Coordinate = Int where -max_coordinate <= it <= max_coordinate

pub data Vertex { x: Coordinate, y: Coordinate }

// An edge's crossing of a row's center line. `x` is the first pixel whose center isn't left of it.
data Crossing { y: u16, x: u16, winding: i8 }

// Returns the grid's pixels whose centers the closed loops wind around (the nonzero rule). A center
// on a left or top edge is inside, so shapes that share an edge leave no gap and don't overlap.
pub fn fill(loops: [List<Vertex>], grid: Grid) -> Region {
  var crossings = List<Crossing>()
  for vertices in loops {
    for i, from in vertices {
      add_crossings(from, vertices[(i + 1) % vertices.size], grid, edit crossings)
    }
  }

  crossings.sort_by_int(crossing => Int(crossing.y) * (max_side + 1) + crossing.x)

  // The loops are closed, so the winding is back at 0 by the end of each row.
  var spans = List<Span>(), winding = 0, start = 0
  for crossing in crossings {
    if winding == 0 { start = crossing.x }
    winding += crossing.winding
    if winding == 0 and start < crossing.x {
      spans.push(Span { y: crossing.y, start, end: crossing.x })
    }
  }

  Region.of(spans)
}

fn add_crossings(from: Vertex, to: Vertex, grid: Grid, edit crossings: List<Crossing>) {
  if from.y == to.y { return }
  (top, bottom, winding) = if from.y < to.y { (from, to, i8(1)) } else { (to, from, i8(-1)) }
  rise = bottom.y - top.y
  run = bottom.x - top.x
  for y in max(first_row_from(top.y), 0)..min(first_row_from(bottom.y), grid.height) {
    center = y * subpixels + subpixels / 2
    x = ((top.x - subpixels / 2) * rise + (center - top.y) * run).ceil_div(rise * subpixels)

    // A crossing beside the grid still counts, at the grid's edge.
    crossings.push(Crossing { y: u16(y), x: u16(x.clamp(0, grid.width)), winding })
  }
}

// Returns the first row whose center isn't above y.
fn first_row_from(y: Coordinate) -> Int { (y - subpixels / 2).ceil_div(subpixels) }
