// Forms a shape's sloping walls, by stepping distances outward from its flat face.
//
// A pixel's *gap* is how far the wall there is above or below the face: the cost of the cheapest
// path to the face, in straight, diagonal and knight's steps (a chamfer distance). The steps of
// such a path can be taken in any order, so the ones along a row go first, and the rest all lead up
// or all lead down. One sweep each way finds them. It keeps only three rows, and no pixel in a row
// depends on another, so it's vectorized.
import ./region { Grid, Position, Region, Span }

// Gaps are in 16,384ths of a micrometer, so that small steps don't lose their size to rounding.
const fraction_bits = 14
const max_gap = 65_535 << fraction_bits

pub type Gap = i32 where 0 <= it <= max_gap

// Rounds a gap down to whole micrometers.
pub inline fn micrometers(gap: Gap) -> i32 { gap >> fraction_bits }

// A wall's lean from the vertical, in degrees. An upright wall would stick in the mold.
pub type Slope = F64 where 0.1 <= it <= 89.0

// How much the gap grows with each kind of step.
pub data Steps { straight: Gap, diagonal: Gap, knight: Gap }

pub fn Steps.new(slope: Slope, pixel_micrometers: u16) -> Steps {
  // Between the directions of the steps, a path is up to 2.75% longer than a straight line. Every
  // step is cheaper by that much, so that the wall isn't too steep in any direction.
  detour = 1.02749
  straight = F64(Int(pixel_micrometers) << fraction_bits) / slope.to_radians().tan() / detour

  // A step that's more than the tallest wall ends the wall, whatever its size.
  Steps {
    straight: i32(straight.floor().to_int_clamped(0, max_gap)),
    diagonal: i32((straight * F64(2).sqrt()).floor().to_int_clamped(0, max_gap)),
    knight: i32((straight * F64(5).sqrt()).floor().to_int_clamped(0, max_gap)),
  }
}

// Calls `visit(y, x, gaps)` with runs of gaps that start at pixel (x, y), none of them over
// `height` micrometers. A pixel may be visited twice, and its gap is the smaller one. A pixel that
// isn't visited has a gap of `height` or more. The face has to lie within the grid.
pub fn spread(face: Region, grid: Grid, steps: Steps, height: u16, visit: fn(Int, Int, [Gap])) {
  limit = i32(height) << fraction_bits
  sweep(face.spans, 1, grid, steps, limit, visit)
  sweep(face.spans.reversed(), -1, grid, steps, limit, visit)
}

// A knight's step reaches this far past either end of a row.
const margin = 2

// The gaps of one row. Pixel x is at `gaps[x + margin]`. Outside `start..end`, every gap is at the
// limit, so a long slanting groove costs its own area and not its bounding box's.
type Row { gaps: List<Gap>, start: Position = 0, end: Position = 0 }

// The spans are in the order in which `direction` meets their rows.
fn sweep(
  spans: [Span],
  direction: Int,
  grid: Grid,
  steps: Steps,
  limit: Gap,
  visit: fn(Int, Int, [Gap]),
) {
  first = spans.first() else return
  blank = Row { gaps: List.filled(grid.width + 2 * margin, limit) }
  var row = copy blank, previous = copy blank, earlier = blank
  var y: Int = first.y, next = 0
  while 0 <= y < grid.height {
    row.step_from(previous, earlier, steps, limit)
    while spans.get(next) is some(span) and span.y == y {
      row.add_face(span, steps.straight)
      next += 1
    }

    row.narrow(limit)
    if not row.is_blank() {
      visit(y, row.start, row.gaps[row.start + margin..row.end + margin])
    } else if next == spans.size {
      return
    }

    swap(edit earlier, edit previous)
    swap(edit previous, edit row)
    y += direction
  }
}

fn Row.width(self) -> Int { @gaps.size - 2 * margin }
fn Row.is_blank(self) -> Bool { @start == @end }

fn Row.widen(edit self, start: Position, end: Position) {
  (@start, @end) = if @is_blank() { (start, end) } else { (min(@start, start), max(@end, end)) }
}

fn Row.narrow(edit self, limit: Gap) {
  while @start < @end and @gaps[@start + margin] == limit { @start += 1 }
  while @start < @end and @gaps[@end - 1 + margin] == limit { @end -= 1 }
}

// Replaces this row with what one step from the two rows before it gives.
fn Row.step_from(edit self, previous: Row, earlier: Row, steps: Steps, limit: Gap) {
  @gaps[@start + margin..@end + margin].fill(limit)
  @end = @start

  // A knight's step from `earlier` costs more than a straight one, which `previous` has taken. So
  // whatever it reaches is also within the margin of `previous`.
  if previous.is_blank() { return }
  start = max(previous.start - margin, 0)
  end = min(previous.end + margin, @width())
  @widen(start, end)
  step_row(
    edit @gaps[start + margin..end + margin],
    previous.gaps[start..end + 2 * margin],
    earlier.gaps[start..end + 2 * margin],
    steps,
    limit,
  )
}

simd fn step_row(edit gaps: [Gap], previous: [Gap], earlier: [Gap], steps: Steps, limit: Gap) {
  require previous.size == gaps.size + 2 * margin, earlier.size == previous.size

  for x in 0..gaps.size {
    straight = previous[x + 2] + steps.straight
    diagonal = min(previous[x + 1], previous[x + 3]) + steps.diagonal
    knight =
      min(min(previous[x], previous[x + 4]), min(earlier[x + 1], earlier[x + 3])) + steps.knight
    gaps[x] = min(min(straight, diagonal), min(knight, limit))
  }
}

// Adds a span of the face, and steps along the row from each end until something else is nearer.
fn Row.add_face(edit self, span: Span, step: Gap) {
  @gaps[span.start + margin..span.end + margin].fill(0)

  var start: Int = span.start, gap: i32 = step
  while start > 0 and gap < @gaps[start - 1 + margin] {
    start -= 1
    @gaps[start + margin] = gap
    gap += step
  }

  var end: Int = span.end
  gap = step
  while end < @width() and gap < @gaps[end + margin] {
    @gaps[end + margin] = gap
    end += 1
    gap += step
  }

  @widen(start, end)
}
