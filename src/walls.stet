// Forms a shape's sloping walls, by stepping distances outward from its flat face.
//
// A pixel's *gap* is how far the wall there is above or below the face: the cost of the cheapest
// path to the face, in straight, diagonal and knight's steps (a chamfer distance). The steps of
// such a path can be taken in any order, so the ones along a row go first, and the rest all lead up
// or all lead down. One sweep each way finds them. It keeps only three rows, and no pixel in a row
// depends on another, so it's vectorized.
part proofs/walls

import ./region { Grid, Position, Rect, Region, Span, is_covered }

// Gaps are in 16,384ths of a micrometer, so that small steps don't lose their size to rounding.
const fraction_bits = 14
const max_gap = 65_535 << fraction_bits

pub type Gap = i32 where 0 <= it <= max_gap

// Rounds a gap down to whole micrometers.
pub inline fn micrometers(gap: Gap) -> i32 { gap >> fraction_bits }

// A wall's lean from the vertical, in degrees. An upright wall would stick in the mold.
pub type Slope = F64 where 0.1 <= it <= 89.0

// How much the gap grows with each kind of step.
pub data Steps { straight: Gap, diagonal: Gap, knight: Gap }
  where straight <= diagonal and min(2 * straight, max_gap) <= knight

pub fn Steps.new(slope: Slope, pixel_micrometers: u16) -> Steps {
  // Between the directions of the steps, a path is up to 2.75% longer than a straight line. Every
  // step is cheaper by that much, so that the wall isn't too steep in any direction.
  detour = 1.02749
  straight = F64(Int(pixel_micrometers) << fraction_bits) / slope.to_radians().tan() / detour

  // A step that's more than the tallest wall ends the wall, whatever its size.
  Steps {
    straight: i32(straight.floor().to_int_clamped(0, max_gap)),
    diagonal: i32((straight * F64(2).sqrt()).floor().to_int_clamped(0, max_gap)),
    knight: i32((straight * F64(5).sqrt()).floor().to_int_clamped(0, max_gap)),
  }
}

// The most that its wall may climb from one pixel to the next, in whole micrometers.
pub spec fn Steps.climb(self) -> Int { @straight.ceil_div(1 << fraction_bits) }

// The way that a sweep goes through the image's rows.
pub table Heading | dy: Int {
  down            | 1
  up              | -1
}

// How far the wall around a face is from the face's level at a pixel, in whole micrometers.
pub spec fn wall_gap(face: Region, grid: Grid, steps: Steps, x: Int, y: Int) -> Int {
  claim 0 <= result <= 65_535

  min(swept_gap(face, grid, steps, :down, x, y), swept_gap(face, grid, steps, :up, x, y))
    >> fraction_bits
}

// A wall that's `height` micrometers high is over within fewer rows or columns than lie between the
// face and the pixel.
pub spec fn is_out_of_reach(face: Region, steps: Steps, height: Int, x: Int, y: Int) -> Bool {
  every span in face.spans {
    span.distance_to(x, y) * steps.straight >= height << fraction_bits
  }
}

// Returns a rectangle in which the wall around any face in `frame` covers `height` micrometers.
pub fn reach(frame: Rect, steps: Steps, height: u16) -> Rect {
  require steps.straight > 0

  frame.grown((Int(height) << fraction_bits) / steps.straight)
}

// A pixel's gap by the paths that lead one way. This is what a sweep has to find.
pub spec fn swept_gap(
  face: Region,
  grid: Grid,
  steps: Steps,
  heading: Heading,
  x: Int,
  y: Int,
) -> Int {
  opaque

  decreases (if heading is :down { y + 2 } else { grid.height + 1 - y }, 1)
  claim 0 <= result <= max_gap

  if not grid.has(x, y) { return max_gap }
  min(
    gap_along_row(face.spans, steps.straight, x, y),
    stepped_gap(face, grid, steps, heading, x, y),
  )
}

// The same, by those whose last step is from another row.
pub spec fn stepped_gap(
  face: Region,
  grid: Grid,
  steps: Steps,
  heading: Heading,
  x: Int,
  y: Int,
) -> Int {
  opaque

  decreases (if heading is :down { y + 2 } else { grid.height + 1 - y }, 0)
  claim 0 <= result <= max_gap

  if not grid.has(x, y) { return max_gap }
  (previous, earlier) = (y - heading.dy, y - 2 * heading.dy)
  straight = swept_gap(face, grid, steps, heading, x, previous)
  diagonal = min(
    swept_gap(face, grid, steps, heading, x - 1, previous),
    swept_gap(face, grid, steps, heading, x + 1, previous),
  )
  wide = min(
    swept_gap(face, grid, steps, heading, x - 2, previous),
    swept_gap(face, grid, steps, heading, x + 2, previous),
  )
  tall = min(
    swept_gap(face, grid, steps, heading, x - 1, earlier),
    swept_gap(face, grid, steps, heading, x + 1, earlier),
  )
  min(
    min(straight + steps.straight, diagonal + steps.diagonal),
    min(min(wide, tall) + steps.knight, max_gap),
  )
}

// The same, by those that stay in its row.
pub spec fn gap_along_row(spans: [Span], step: Gap, x: Int, y: Int) -> Int {
  opaque

  claim 0 <= result <= max_gap
  claim every span in spans { span.y != y or result <= gap_from(span, step, x) }
  claim result == max_gap or any span in spans { span.y == y and result == gap_from(span, step, x) }

  last = spans.last() else return max_gap
  rest = gap_along_row(spans[..spans.size - 1], step, x, y)
  if last.y == y { min(rest, gap_from(last, step, x)) } else { rest }
}

pub spec fn gap_from(span: Span, step: Gap, x: Int) -> Int {
  claim result >= 0

  span.columns_to(x) * step
}

// Finds the gaps around a face, a row at a time. A pixel's gap is the smaller of those that a sweep
// down and a sweep up find for it.
pub type Sweep {
  pub readonly face: read Region,
  pub readonly grid: Grid,
  pub readonly steps: Steps,
  pub readonly heading: Heading,
  pub readonly limit: Gap,  // Gaps are found only up to this.
  pub readonly y: Int,
  added: Size = 0,  // how many of the face's spans it has reached
  row: Row,
  previous: Row,
  spare: Row,
}
  claim @face.is_within(@grid) and -1 <= @y <= @grid.height and @added <= @face.spans.size
  claim @row.is_tidy(@grid, @limit)
    and @previous.is_tidy(@grid, @limit)
    and @spare.is_tidy(@grid, @limit)
  claim every x in -margin..@grid.width + margin {
    @row.at(x) == min(swept_gap(@face, @grid, @steps, @heading, x, @y), @limit)
  }
  claim every x in -margin..@grid.width + margin {
    @previous.at(x) == min(swept_gap(@face, @grid, @steps, @heading, x, @y - @heading.dy), @limit)
  }
  claim every i, span in @face.spans {
    is_ahead(span.y, @y, @heading)
      == if @heading is :down { i >= @added } else { i < @face.spans.size - @added }
  }

pub spec fn is_ahead(row: Int, y: Int, heading: Heading) -> Bool {
  if heading is :down { row > y } else { row < y }
}

pub spec fn Sweep.micrometers_at(self, x: Int, y: Int) -> Int {
  swept_gap(@face, @grid, @steps, @heading, x, y) >> fraction_bits
}

// It's the same sweep as the other, and isn't behind it.
pub spec fn Sweep.continues(self, other: Sweep) -> Bool {
  identical(@face, other.face)
    and @grid == other.grid
    and @steps == other.steps
    and @heading == other.heading
    and @limit == other.limit
    and not is_ahead(other.y, @y, @heading)
}

// Starts just before the face's first row. The walls are `height` micrometers high.
pub fn Sweep.new(face: Region, grid: Grid, steps: Steps, heading: Heading, height: u16) -> Sweep {
  require face.is_within(grid)
  claim identical(result.face, face) and result.grid == grid and result.steps == steps
  claim result.heading == heading and result.limit == Int(height) << fraction_bits
  claim every x: Int, y: Int {
    is_ahead(y, result.y, heading) or swept_gap(face, grid, steps, heading, x, y) == max_gap
  }

  limit = i32(height) << fraction_bits
  blank = Row { gaps: List.filled(grid.width + 2 * margin, limit) }
  y = if nth_span(face, heading, 0) is some(first) { first.y - heading.dy } else { 0 }
  prove every i: Int, j: Int {
    is_ahead(j, y, heading) or swept_gap(face, grid, steps, heading, i, j) == max_gap
  } by {
    blank_behind(face, grid, steps, heading, y, i, j)
  }

  Sweep { face, grid, steps, heading, limit, y, row: blank, previous: blank, spare: blank }
}

// Counts the spans in the order in which a sweep reaches them.
fn nth_span(face: Region, heading: Heading, n: Size) -> Span? {
  face.spans.get(if heading is :down { n } else { face.spans.size - 1 - n })
}

// Moves to the next row. Returns false if the walls reach no further.
pub fn Sweep.advance(edit self) -> Bool {
  claim @continues(old self)
  claim if result { @y == old @y + @heading.dy and 0 <= @y < @grid.height }
  claim if not result {
    every x: Int, y: Int {
      not is_ahead(y, old @y, @heading) or swept_gap(@face, @grid, @steps, @heading, x, y) >= @limit
    }
  }

  if not 0 <= @y + @heading.dy < @grid.height { return false }
  if @row.is_blank() and @added == @face.spans.size {
    prove every x: Int, y: Int {
      not is_ahead(y, @y, @heading) or swept_gap(@face, @grid, @steps, @heading, x, y) >= @limit
    } by {
      blank_ahead(@face, @grid, @steps, @heading, @limit, @y, x, y)
    }

    return false
  }

  @y += @heading.dy
  prove every x in 0..@grid.width { @row.at(x) <= @previous.at(x) + @steps.straight } by {
    straight_step(@face, @grid, @steps, @heading, x, @y - @heading.dy)
  }

  @spare.step_from(@row, @previous, @grid, @steps, @limit)
  swap(edit @spare, edit @previous)
  swap(edit @previous, edit @row)
  prove every x in 0..@grid.width {
    @row.at(x) == min(stepped_gap(@face, @grid, @steps, @heading, x, @y), @limit)
  }

  prove @row.is_gradual(@grid, @steps.straight) by {
    stepped_row_is_gradual(@face, @grid, @steps, @heading, @y)
  }

  spec stepped = @row
  while nth_span(@face, @heading, @added) is some(span) and span.y == @y {
    invariant @added <= @face.spans.size
    invariant @row.is_tidy(@grid, @limit) and @row.is_gradual(@grid, @steps.straight)
    invariant every i, each in @face.spans {
      if is_reached(i, @face, @heading, @added) {
        not is_ahead(each.y, @y, @heading)
      } else {
        not is_ahead(@y, each.y, @heading)
      }
    }

    invariant every x in 0..@grid.width {
      min(swept_gap(@face, @grid, @steps, @heading, x, @y), @limit) <= @row.at(x) <= stepped.at(x)
    }

    invariant every x in 0..@grid.width {
      every i, each in @face.spans {
        if is_reached(i, @face, @heading, @added) and each.y == @y {
          @row.at(x) <= gap_from(each, @steps.straight, x)
        }
      }
    }

    @row.add_face(span, @steps.straight, @grid, @limit)
    @added += 1
  }

  @row.narrow(@grid, @limit)
  true
}

spec fn is_reached(i: Int, face: Region, heading: Heading, added: Int) -> Bool {
  if heading is :down { i < added } else { i >= face.spans.size - added }
}

// Returns a column of this row, and the gaps from there on. The row's other gaps are at the limit.
pub fn Sweep.run(self) -> (Position, [Gap]) {
  claim result.0 + result.1.size <= @grid.width
  claim every x in 0..@grid.width {
    min(swept_gap(@face, @grid, @steps, @heading, x, @y), @limit)
      == if result.0 <= x < result.0 + result.1.size { result.1[x - result.0] } else { @limit }
  }

  (@row.start, @row.gaps[@row.start + margin..@row.end + margin])
}

// Returns the pixels where the wall around a face is still less than `height` from its level.
pub fn footprint(face: Region, grid: Grid, steps: Steps, height: u16) -> Region {
  claim every x: Int, y: Int {
    result.has(x, y) == (grid.has(x, y) and wall_gap(face, grid, steps, x, y) < height)
  }

  down = swept_spans(Sweep(face, grid, steps, :down, height))
  up = swept_spans(Sweep(face, grid, steps, :up, height))
  Region.of(down + up)
}

// Returns the pixels ahead of the sweep whose gaps are under its limit.
fn swept_spans(take sweep: Sweep) -> List<Span> {
  claim every x: Int, y: Int {
    is_covered(result, x, y)
      == (is_ahead(y, (old sweep).y, (old sweep).heading) and (old sweep).is_under_limit(x, y))
  }

  var spans = List<Span>()
  spec first = sweep
  while sweep.advance() {
    invariant sweep.continues(first)
    invariant every x: Int, y: Int {
      is_covered(spans, x, y)
        == (is_ahead(y, first.y, first.heading)
          and not is_ahead(y, sweep.y, first.heading)
          and first.is_under_limit(x, y))
    }

    (column, gaps) = sweep.run()
    add_spans_under(sweep.limit, gaps, column, sweep.y, edit spans)
  }

  spans
}

spec fn Sweep.is_under_limit(self, x: Int, y: Int) -> Bool {
  @grid.has(x, y) and swept_gap(@face, @grid, @steps, @heading, x, y) < @limit
}

// `gaps` are those of one row, from `column` on.
fn add_spans_under(
  limit: Gap,
  gaps: [Gap],
  column: Position,
  row: Position,
  edit spans: List<Span>,
) {
  claim every x: Int, y: Int {
    is_covered(spans, x, y)
      == (is_covered(old spans, x, y)
        or (y == row and 0 <= x - column < gaps.size and gaps[x - column] < limit))
  }

  var end = 0
  loop {
    start = run_end(gaps, end, limit, false)
    if start == gaps.size { return }
    end = run_end(gaps, start, limit, true)
    spans.push(Span { y: row, start: column + start, end: column + end })
  }
}

// Returns where the run of gaps that are all under the limit, or all at it, ends.
simd fn run_end(gaps: [Gap], from: Size, limit: Gap, is_under: Bool) -> Size {
  claim from <= result <= gaps.size
  claim every x in from..result { (gaps[x] < limit) == is_under }
  claim result == gaps.size or (gaps[result] < limit) != is_under

  for i, gap in gaps[from..] {
    if (gap < limit) != is_under { return from + i }
  }

  gaps.size
}

// A knight's step reaches this far past either end of a row.
const margin = 2

// The gaps of one row. Pixel x is at `gaps[x + margin]`. Outside `start..end`, every gap is at the
// limit, so a long slanting groove costs its own area and not its bounding box's.
type Row { gaps: List<Gap>, start: Position = 0, end: Position = 0 }

spec fn Row.at(self, x: Int) -> Int { @gaps.get(x + margin) else max_gap }

spec fn Row.is_tidy(self, grid: Grid, limit: Gap) -> Bool {
  @gaps.size == grid.width + 2 * margin and @start <= @end <= grid.width and every i, gap in @gaps {
    gap == limit or (gap < limit and @start <= i - margin < @end)
  }
}

// No gap is more than a step from the one beside it.
spec fn Row.is_gradual(self, grid: Grid, step: Gap) -> Bool {
  every x in 1..grid.width { (@at(x) - @at(x - 1)).abs() <= step }
}

fn Row.width(self) -> Int { @gaps.size - 2 * margin }
fn Row.is_blank(self) -> Bool { @start == @end }

fn Row.widen(edit self, start: Position, end: Position) {
  (@start, @end) = if @is_blank() { (start, end) } else { (min(@start, start), max(@end, end)) }
}

fn Row.narrow(edit self, grid: Grid, limit: Gap) {
  proved require @is_tidy(grid, limit)
  claim @is_tidy(grid, limit) and @gaps == old @gaps

  while @start < @end and @gaps[@start + margin] == limit { @start += 1 }
  while @start < @end and @gaps[@end - 1 + margin] == limit { @end -= 1 }
}

// Replaces this row with what one step from the two rows before it gives.
fn Row.step_from(edit self, previous: Row, earlier: Row, grid: Grid, steps: Steps, limit: Gap) {
  proved require @is_tidy(grid, limit)
    and previous.is_tidy(grid, limit)
    and earlier.is_tidy(grid, limit)
  proved require every x in 0..grid.width { previous.at(x) <= earlier.at(x) + steps.straight }
  claim @is_tidy(grid, limit)
  claim every x in 0..grid.width {
    @at(x) == one_step(previous.gaps, earlier.gaps, steps, limit, x)
  }

  @gaps[@start + margin..@end + margin].fill(limit)
  @end = @start

  // A knight's step from `earlier` costs more than a straight one, which `previous` has taken. So
  // whatever it reaches is also within the margin of `previous`.
  if previous.is_blank() { return }
  start = max(previous.start - margin, 0)
  end = min(previous.end + margin, @width())
  @widen(start, end)
  step_row(
    edit @gaps[start + margin..end + margin],
    previous.gaps[start..end + 2 * margin],
    earlier.gaps[start..end + 2 * margin],
    steps,
    limit,
  )
}

spec fn one_step(previous: [Gap], earlier: [Gap], steps: Steps, limit: Gap, x: Int) -> Int {
  require 0 <= x, x + 2 * margin < previous.size, earlier.size == previous.size

  diagonal = min(previous[x + 1], previous[x + 3])
  knight = min(min(previous[x], previous[x + 4]), min(earlier[x + 1], earlier[x + 3]))
  min(
    min(previous[x + 2] + steps.straight, diagonal + steps.diagonal),
    min(knight + steps.knight, limit),
  )
}

simd fn step_row(edit gaps: [Gap], previous: [Gap], earlier: [Gap], steps: Steps, limit: Gap) {
  require previous.size == gaps.size + 2 * margin, earlier.size == previous.size
  claim every x, gap in gaps { gap == one_step(previous, earlier, steps, limit, x) }

  for x in 0..gaps.size {
    straight = previous[x + 2] + steps.straight
    diagonal = min(previous[x + 1], previous[x + 3]) + steps.diagonal
    knight =
      min(min(previous[x], previous[x + 4]), min(earlier[x + 1], earlier[x + 3])) + steps.knight
    gaps[x] = min(min(straight, diagonal), min(knight, limit))
  }
}

// Adds a span of the face, and steps along the row from each end until something else is nearer.
fn Row.add_face(edit self, span: Span, step: Gap, grid: Grid, limit: Gap) {
  proved require @is_tidy(grid, limit) and @is_gradual(grid, step) and span.end <= grid.width
  claim @is_tidy(grid, limit) and @is_gradual(grid, step)
  claim every x in 0..grid.width { @at(x) == min((old self).at(x), gap_from(span, step, x)) }

  spec before = self
  @gaps[span.start + margin..span.end + margin].fill(0)

  var start: Int = span.start, gap: i32 = step
  while start > 0 and gap < @gaps[start - 1 + margin] {
    invariant 0 <= start <= span.start and gap == gap_from(span, step, start - 1)
    invariant every x in -margin..grid.width + margin {
      @at(x) == if start <= x < span.end { gap_from(span, step, x) } else { before.at(x) }
    }

    start -= 1
    @gaps[start + margin] = gap
    gap += step
  }

  var end: Int = span.end
  gap = step
  while end < @width() and gap < @gaps[end + margin] {
    invariant span.end <= end <= grid.width and gap == gap_from(span, step, end)
    invariant every x in -margin..grid.width + margin {
      @at(x) == if start <= x < end { gap_from(span, step, x) } else { before.at(x) }
    }

    invariant every x in start..end { gap_from(span, step, x) <= before.at(x) }

    @gaps[end + margin] = gap
    end += 1
    gap += step
  }

  // Once the row's own gap is the smaller, it stays so, since it grows by at most a step at a time.
  prove every x in 0..start { before.at(x) <= gap_from(span, step, x) } by {
    stays_smaller(before, grid, span, step, start - 1, x)
  }

  prove every x in end..grid.width { before.at(x) <= gap_from(span, step, x) } by {
    stays_smaller(before, grid, span, step, end, x)
  }

  @widen(start, end)
}
