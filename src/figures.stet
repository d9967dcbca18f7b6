// The geometry of a design: points, curves and wide lines, all turned into closed loops to fill.
import math { tau }

// A place or a displacement in millimeters. y runs from the heel toward the toe.
pub data Point { x: F64, y: F64 }

pub fn Point.plus(self, other: Point) -> Point { Point { x: @x + other.x, y: @y + other.y } }
pub fn Point.minus(self, other: Point) -> Point { Point { x: @x - other.x, y: @y - other.y } }
pub fn Point.times(self, factor: F64) -> Point { Point { x: @x * factor, y: @y * factor } }
fn Point.length(self) -> F64 { @x.hypot(@y) }

// Turns it counterclockwise around the origin.
pub fn Point.turned(self, radians: F64) -> Point {
  Point { x: @x * radians.cos() - @y * radians.sin(), y: @x * radians.sin() + @y * radians.cos() }
}

// A displacement of zero has no direction, and stays zero.
fn Point.with_length(self, length: F64) -> Point {
  if @length() == 0.0 { self } else { Point { x: @x / @length(), y: @y / @length() }.times(length) }
}

pub data Bounds { low: Point, high: Point }

pub fn Bounds.of(points: [Point]) -> Bounds {
  require points.size > 0

  var low = points[0], high = points[0]
  for point in points {
    low = Point { x: min(low.x, point.x), y: min(low.y, point.y) }
    high = Point { x: max(high.x, point.x), y: max(high.y, point.y) }
  }

  Bounds { low, high }
}

pub fn Bounds.width(self) -> F64 { @high.x - @low.x }
pub fn Bounds.length(self) -> F64 { @high.y - @low.y }
pub fn Bounds.center(self) -> Point { @low.plus(@high).times(0.5) }

// Points that are joined by straight lines, or by a curve through them if it's smooth.
pub data Course { points: List<Point>, is_smooth: Bool = false }

pub type Figure =
  | polygon(Course)
  | line(width: F64, Course)  // Its ends and corners are round.
  | circle(diameter: F64, center: Point)

// Returns loops to fill by the nonzero rule, which stray from the true curves by about `tolerance`.
pub fn Figure.loops(self, tolerance: F64) -> List<List<Point>> {
  match self {
    :polygon(course) => [course.flattened(true, tolerance)]
    :line(width, course) => wide_line(course.flattened(false, tolerance), width, tolerance)
    :circle(diameter, center) => [disc(center, diameter / 2.0, tolerance)]
  }
}

// Only a curve that's far larger than any image would need more straight pieces than this.
const max_pieces = 20_000

pub fn Course.flattened(self, is_closed: Bool, tolerance: F64) -> List<Point> {
  if not @is_smooth { return @points }
  count = @points.size
  at = List.filled_by(count + 3, i => {
    @points[if is_closed { (i - 1).floor_mod(count) } else { (i - 1).clamp(0, count - 1) }]
  })

  var flat = List<Point>()
  for i in 0..(if is_closed { count } else { count - 1 }) {
    add_curve(at[i], at[i + 1], at[i + 2], at[i + 3], tolerance, edit flat)
  }

  if not is_closed { flat.push(@points[count - 1]) }
  flat
}

// Adds a cubic Bézier curve from `from` up to `to`. At each end it runs parallel to the line
// between that point's neighbors. Its handles follow its own length, so uneven points don't make it
// loop.
fn add_curve(
  before: Point,
  from: Point,
  to: Point,
  after: Point,
  tolerance: F64,
  edit flat: List<Point>,
) {
  handle = to.minus(from).length() / 3.0
  leaving = from.plus(to.minus(before).with_length(handle))
  arriving = to.minus(after.minus(from).with_length(handle))
  bend = max(
    from.plus(arriving).minus(leaving.times(2.0)).length(),
    leaving.plus(to).minus(arriving.times(2.0)).length(),
  )

  pieces = (0.75 * bend / tolerance).sqrt().ceil().to_int_clamped(1, max_pieces)
  for piece in 0..pieces {
    t = F64(piece) / F64(pieces)
    s = 1.0 - t
    near = from.times(s * s * s).plus(leaving.times(3.0 * s * s * t))
    flat.push(near.plus(arriving.times(3.0 * s * t * t)).plus(to.times(t * t * t)))
  }
}

// Returns a disc for each point and a bar between each two. They all run counterclockwise, so that
// their overlaps don't cancel.
pub fn wide_line(points: [Point], width: F64, tolerance: F64) -> List<List<Point>> {
  var loops = points.map(point => disc(point, width / 2.0, tolerance))
  for i in 1..points.size {
    from = points[i - 1]
    to = points[i]
    left = Point { x: from.y - to.y, y: to.x - from.x }.with_length(width / 2.0)
    loops.push([from.minus(left), to.minus(left), to.plus(left), from.plus(left)])
  }

  loops
}

fn disc(center: Point, radius: F64, tolerance: F64) -> List<Point> {
  // With a multiple of four corners, it's as round on its left as on its right.
  pieces =
    (tau * (radius / (8.0 * tolerance)).sqrt()).ceil().to_int_clamped(8, max_pieces).round_up(4)
  List.filled_by(pieces, i => {
    center.plus(Point { x: radius, y: 0.0 }.turned(tau * F64(i) / F64(pieces)))
  })
}
