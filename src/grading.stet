// Stretches the design to one shoe size, and places it on that size's grid of pixels.
import ./figures { Point }
import ./jobs { Job, ShoeSize }
import ./raster { Vertex, max_coordinate, subpixels }
import ./region { Grid, Region }

// A point is millions of pixels from the sole.
pub data TooFar {}

// A job that reads correctly, but can't be drawn in some size.
pub type Undrawable = too_far(Text) | no_sole

Undrawable is Shown {
  fn text(self) -> Text {
    match self {
      :too_far(name) => "{name} reaches too far from the sole"
      :no_sole => "the outline covers no pixels"
    }
  }
}

pub type Grading {
  pub readonly grid: Grid,
  center: Point,  // the point of the design that goes in the middle of the grid
  across: F64,    // pixels for each millimeter of the design's width
  along: F64,     // and of its length
}

pub fn Grading.new(job: Job, size: ShoeSize) -> Grading {
  drawn = job.outline.bounds
  pixels_per_millimeter = 1000.0 / F64(job.pixel)
  Grading {
    grid: size.grid,
    center: drawn.center(),
    across: size.width / drawn.width() * pixels_per_millimeter,
    along: size.length / drawn.length() * pixels_per_millimeter,
  }
}

// Returns a tenth of a pixel in the design's millimeters, which is how closely curves are followed.
pub fn Grading.tolerance(self) -> F64 { 0.1 / max(@across, @along) }

// Returns how many pixels a length of the design spans, in the direction that's stretched the
// least.
pub fn Grading.fewest_pixels(self, millimeters: F64) -> F64 { millimeters * min(@across, @along) }

// Returns the pixels whose centers the design's loops cover, once they're moved by `offset`.
pub fn Grading.fill(
  self,
  loops: [List<Point>],
  offset: Point = Point { x: 0.0, y: 0.0 },
) -> Region {
  raster.fill(@vertices(loops, offset), @grid)
}

// The same, but a part that's narrower than a pixel still covers the pixels that it runs through.
pub fn Grading.fill_unbroken(self, loops: [List<Point>], offset: Point) -> Region {
  raster.fill_unbroken(@vertices(loops, offset), @grid)
}

// Returns whether all of the loops are on the grid, once they're moved by `offset`.
pub fn Grading.holds(self, loops: [List<Point>], offset: Point) -> Bool {
  loops.all(points => points.all(point => {
    vertex = @vertex(point.plus(offset))
    0 <= vertex.x <= @grid.width * subpixels and 0 <= vertex.y <= @grid.height * subpixels
  }))
}

// Returns where the loops' corners are on the grid, once they're moved by `offset`.
pub fn Grading.vertices(self, loops: [List<Point>], offset: Point) -> List<List<Vertex>> {
  loops.map(points => points.map(point => @vertex(point.plus(offset))))
}

fn Grading.vertex(self, point: Point) -> Vertex {
  x = F64(@grid.width) / 2.0 + (point.x - @center.x) * @across
  y = F64(@grid.height) / 2.0 - (point.y - @center.y) * @along
  Vertex { x: coordinate(x), y: coordinate(y) }
}

fn coordinate(pixels: F64) -> raster.Coordinate {
  (pixels * F64(subpixels)).round().to_int(-max_coordinate, max_coordinate) else fail TooFar {}
}
