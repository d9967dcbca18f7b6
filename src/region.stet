// Sets of pixels, kept as horizontal runs, so that their cost follows their edges and not their
// area.

part proofs/region

// The most pixels along either side of an image: 400 mm, at a hundredth of a millimeter each.
pub const max_side = 40_000

pub type Position = Int where 0 <= it <= max_side

// The size of an image, in pixels. Row 0 is at the top.
pub data Grid { width: Position, height: Position }

pub spec fn Grid.has(self, x: Int, y: Int) -> Bool { 0 <= x < @width and 0 <= y < @height }

// Both pixels are on the grid, and the second is just right of the first or just below it.
pub spec fn Grid.has_neighbors(self, x: Int, y: Int, next_x: Int, next_y: Int) -> Bool {
  @has(x, y)
    and @has(next_x, next_y)
    and ((next_x, next_y) == (x + 1, y) or (next_x, next_y) == (x, y + 1))
}

// The pixels from one column and row to another, including both. They may be off the grid.
pub data Rect { left: Int, first_row: Int, right: Int, last_row: Int }

pub spec fn Rect.has(self, x: Int, y: Int) -> Bool {
  @left <= x <= @right and @first_row <= y <= @last_row
}

pub fn Rect.overlaps(self, other: Rect) -> Bool {
  max(@left, other.left) <= min(@right, other.right)
    and max(@first_row, other.first_row) <= min(@last_row, other.last_row)
}

pub fn Rect.grown(self, margin: Int) -> Rect {
  Rect {
    left: @left - margin,
    first_row: @first_row - margin,
    right: @right + margin,
    last_row: @last_row + margin,
  }
}

// The pixels of row y from `start` up to, but not including, `end`.
pub data Span { y: Position, start: Position, end: Position } where start < end

pub spec fn Span.columns_to(self, x: Int) -> Int { max(max(@start - x, x - (@end - 1)), 0) }

pub spec fn Span.distance_to(self, x: Int, y: Int) -> Int { max(@columns_to(x), (y - @y).abs()) }

pub type Region { pub readonly spans: List<Span> = [] }
  claim is_in_order(@spans)

// The spans are in reading order, and no two of them touch within a row.
pub spec fn is_in_order(spans: [Span]) -> Bool {
  every j in 0..spans.size {
    every i in 0..j { is_before(spans[i], spans[j]) }
  }
}

pub spec fn is_before(a: Span, b: Span) -> Bool { a.y < b.y or (a.y == b.y and a.end < b.start) }

pub spec fn is_covered(spans: [Span], x: Int, y: Int) -> Bool {
  any span in spans { span.y == y and span.start <= x < span.end }
}

pub spec fn Region.has(self, x: Int, y: Int) -> Bool { is_covered(@spans, x, y) }

pub spec fn Region.has_all(self, other: Region) -> Bool {
  every x: Int, y: Int { @has(x, y) or not other.has(x, y) }
}

// One of its spans has `length` pixels side by side, from this one on.
pub spec fn Region.has_run(self, x: Int, y: Int, length: Int) -> Bool {
  any span in @spans { span.y == y and span.start <= x and x + length <= span.end }
}

pub fn Region.empty() -> Region { Region {} }

// Returns the pixels that any of the spans covers. They may overlap, and come in any order.
pub fn Region.of(take spans: List<Span>) -> Region {
  claim every x: Int, y: Int { result.has(x, y) == is_covered(old spans, x, y) }

  spans.sort_by_int(span => span.y * (max_side + 1) + span.start)
  var region = Region {}
  for i, span in spans {
    invariant every x: Int, y: Int { region.has(x, y) == is_covered(spans[..i], x, y) }

    region.extend_with(span)
  }

  region
}

pub fn Region.union(regions: [Region]) -> Region {
  claim every x: Int, y: Int {
    result.has(x, y) == any region in regions { region.has(x, y) }
  }

  Region.of(regions.flat_map(region => copy region.spans))
}

// Returns the pixels of an image whose values are from `low` to `high`.
pub fn Region.with_values(rows: [List<u16>], low: u16, high: u16) -> Region {
  claim every x: Int, y: Int {
    result.has(x, y) == (0 <= y < rows.size and 0 <= x < rows[y].size and low <= rows[y][x] <= high)
  }

  var region = Region {}
  for y, row in rows {
    var end = 0
    loop {
      invariant every span in region.spans {
        span.y < y
          or (span.y == y and span.end <= end and (end == row.size or not low <= row[end] <= high))
      }

      invariant every i: Int, j: Int {
        region.has(i, j)
          == (0 <= j <= y
            and 0 <= i < rows[j].size
            and (j < y or i < end)
            and low <= rows[j][i] <= high)
      }

      start = run_end(row, end, low, high, false)
      if start == row.size { break }
      end = run_end(row, start, low, high, true)
      region.spans.push(Span { y, start, end })
    }
  }

  region
}

// Returns where the run of values that are all in the range, or all out of it, ends.
simd fn run_end(row: [u16], from: Size, low: u16, high: u16, is_in: Bool) -> Size {
  claim from <= result <= row.size
  claim every x in from..result { (low <= row[x] <= high) == is_in }
  claim result == row.size or (low <= row[result] <= high) != is_in

  for i, value in row[from..] {
    if ((low <= value) & (value <= high)) != is_in { return from + i }
  }

  row.size
}

// Adds a span that doesn't start before the last one, in reading order.
fn Region.extend_with(edit self, span: Span) {
  proved require if @spans.last() is some(last) { (last.y, last.start) <= (span.y, span.start) }
  claim every x: Int, y: Int {
    @has(x, y) == ((old self).has(x, y) or (span.y == y and span.start <= x < span.end))
  }

  claim @spans.last() is some(last) and (last.y, last.start) <= (span.y, span.start)

  if @spans.last() is some(last) and last.y == span.y and span.start <= last.end {
    @spans[@spans.size - 1] = Span { ..last, end: max(last.end, span.end) }
  } else {
    @spans.push(span)
  }
}

pub fn Region.contains(self, x: Int, y: Int) -> Bool {
  at = @spans.partition_point(span => span.y < y or (span.y == y and span.end <= x))
  @spans.get(at) is some(span) and span.y == y and span.start <= x
}

// Returns the first column of the row, from x on, that starts `length` of its pixels side by side.
pub fn Region.find_run(self, x: Int, y: Int, length: Int) -> Int? {
  require length > 0
  claim if result is some(start) { start >= x and @has_run(start, y, length) }
  claim every earlier: Int {
    if earlier >= x and @has_run(earlier, y, length) { result is some(start) and start <= earlier }
  }

  first = @spans.partition_point(span => span.y < y or (span.y == y and span.end <= x))
  for span in @spans[first..] {
    if span.y != y { break }
    start = max(span.start, x)
    if start + length <= span.end { return start }
  }

  none
}

// It has a pixel that's at most `reach` rows and columns from this one.
pub spec fn Region.has_near(self, x: Int, y: Int, reach: Int) -> Bool {
  any span in @spans { span.distance_to(x, y) <= reach }
}

pub fn Region.is_near(self, x: Int, y: Int, reach: Position) -> Bool {
  claim if result { @has_near(x, y, reach) }

  @meets(Rect { left: x, first_row: y, right: x, last_row: y }.grown(reach))
}

// Returns whether each of its pixels is within `reach` rows and columns of one of the other's.
pub fn Region.is_all_near(self, other: Region, reach: Position) -> Bool {
  claim every x: Int, y: Int {
    if result and @has(x, y) { other.has_near(x, y, reach) }
  }

  for done, span in @spans {
    invariant every x: Int, y: Int {
      if is_covered(@spans[..done], x, y) { other.has_near(x, y, reach) }
    }

    for x in span.start..span.end {
      if not other.is_near(x, span.y, reach) { return false }
    }
  }

  true
}

// Returns whether it has any of the rectangle's pixels.
pub fn Region.meets(self, rect: Rect) -> Bool {
  claim result or every x: Int, y: Int { not (@has(x, y) and rect.has(x, y)) }
  claim if result and rect.left <= rect.right {
    any span in @spans {
      rect.first_row <= span.y <= rect.last_row
        and span.start <= rect.right
        and rect.left < span.end
    }
  }

  (some(first), some(last)) = (@spans.first(), @spans.last()) else return false
  any y in max(rect.first_row, first.y)..=min(rect.last_row, last.y) {
    @find_run(rect.left, y, 1) is some(x) and x <= rect.right
  }
}

// Returns the smallest rectangle around it, which is inside out if it's empty.
pub fn Region.frame(self) -> Rect {
  claim @is_framed_by(result)

  var frame = Rect { left: max_side, first_row: max_side, right: -1, last_row: -1 }
  for span in @spans {
    frame = Rect {
      left: min(frame.left, span.start),
      first_row: min(frame.first_row, span.y),
      right: max(frame.right, span.end - 1),
      last_row: max(frame.last_row, span.y),
    }
  }

  frame
}

pub spec fn Region.is_framed_by(self, frame: Rect) -> Bool {
  every span in @spans {
    frame.has(span.start, span.y) and frame.has(span.end - 1, span.y)
  }
}

// Counts the pixels.
pub fn Region.area(self) -> Int { @spans.sum(span => span.end - span.start) }

// Returns the pixels that are in both. Its cost follows the smaller of the two.
pub fn Region.intersection(self, other: Region) -> Region {
  claim every x: Int, y: Int { result.has(x, y) == (@has(x, y) and other.has(x, y)) }

  var both = Region {}, mine = 0, theirs = 0
  while mine < @spans.size and theirs < other.spans.size {
    invariant every x: Int, y: Int {
      (@has(x, y) and other.has(x, y))
        == (both.has(x, y)
          or (is_covered(@spans[mine..], x, y) and is_covered(other.spans[theirs..], x, y)))
    }

    invariant every span in both.spans {
      mine == @spans.size
        or theirs == other.spans.size
        or is_before(span, @spans[mine])
        or is_before(span, other.spans[theirs])
    }

    a = @spans[mine]
    b = other.spans[theirs]
    start = max(a.start, b.start)
    end = min(a.end, b.end)
    if a.y == b.y and start < end { both.spans.push(Span { y: a.y, start, end }) }
    if (a.y, a.end) < (b.y, b.end) {
      mine = @skip_to(b, mine + 1)
    } else {
      theirs = other.skip_to(a, theirs + 1)
    }
  }

  both
}

// Returns the first of its spans, from `from` on, that isn't over by the start of `target`. The
// strides double, so a short skip is as quick in a large region as in a small one.
fn Region.skip_to(self, target: Span, from: Size) -> Size {
  proved require from <= @spans.size
  claim from <= result <= @spans.size
  claim every i in from..@spans.size { (i < result) == @spans[i].is_over_by(target) }

  var stride = 1
  while @spans.get(from + stride - 1) is some(span) and span.is_over_by(target) { stride *= 2 }
  passed = @spans[from..min(from + stride - 1, @spans.size)]
  from + passed.partition_point(span => span.is_over_by(target))
}

fn Span.is_over_by(self, other: Span) -> Bool { (@y, @end) <= (other.y, other.start) }

// Returns its pixels that aren't in the other.
pub fn Region.without(self, other: Region) -> Region {
  claim every x: Int, y: Int { result.has(x, y) == (@has(x, y) and not other.has(x, y)) }

  var rest = List<Span>(), first = 0
  for done, span in @spans {
    invariant first <= other.spans.size and every i in 0..first {
      every k in done..@spans.size { other.spans[i].is_over_by(@spans[k]) }
    }

    invariant every x: Int, y: Int {
      is_covered(rest, x, y) == (is_covered(@spans[..done], x, y) and not other.has(x, y))
    }

    var start = span.start
    first = other.skip_to(span, first)
    spec before = rest
    for passed, hole in other.spans[first..] {
      invariant start == if passed == 0 { span.start } else { other.spans[first + passed - 1].end }
      invariant span.start <= start
        and every i in first..first + passed { other.spans[i].y == span.y }
      invariant every x: Int, y: Int {
        is_covered(rest, x, y)
          == (is_covered(before, x, y)
            or (y == span.y and span.start <= x < min(start, span.end) and not other.has(x, y)))
      }

      if span.is_over_by(hole) { break }
      if start < hole.start { rest.push(Span { ..span, start, end: hole.start }) }
      start = hole.end
    }

    if start < span.end { rest.push(Span { ..span, start }) }
  }

  Region.of(rest)
}

// Swaps the grid's left and right.
pub fn Region.mirrored(self, grid: Grid) -> Region {
  Region.of(@spans.map(span => Span {
    y: span.y,
    start: grid.width - span.end,
    end: grid.width - span.start,
  }))
}

// Adds each pixel that shares a side or a corner with it. It has to be clear of the image's border.
pub fn Region.grown(self) -> Region {
  Region.of(@spans.flat_map(span => {
    List.filled_by(3, i => Span { y: span.y - 1 + i, start: span.start - 1, end: span.end + 1 })
  }))
}

pub fn Region.is_within(self, grid: Grid) -> Bool {
  @spans.all(span => span.y < grid.height and span.end <= grid.width)
}

// Returns the grid's other pixels.
pub fn Region.complement(self, grid: Grid) -> Region {
  require @is_within(grid)
  claim every x: Int, y: Int { result.has(x, y) == (grid.has(x, y) and not @has(x, y)) }

  var rest = Region {}, next = 0
  for y in 0..grid.height {
    var start = 0
    while @spans.get(next) is some(span) and span.y == y {
      invariant every i in 0..next {
        @spans[i].y < y or (@spans[i].y == y and @spans[i].end <= start)
      }

      invariant every i in next..@spans.size {
        @spans[i].y > y or (@spans[i].y == y and @spans[i].start >= start)
      }

      invariant every i: Int, j: Int {
        rest.has(i, j)
          == (0 <= i < grid.width and 0 <= j <= y and (j < y or i < start) and not @has(i, j))
      }

      if start < span.start { rest.spans.push(Span { y, start, end: span.start }) }
      start = span.end
      next += 1
    }

    if start < grid.width { rest.spans.push(Span { y, start, end: grid.width }) }
  }

  rest
}

// Splits it into connected pieces, in reading order. Pixels that share a corner are connected.
pub fn Region.pieces(self) -> List<Region> {
  claim every piece in result { not piece.spans.is_empty() }
  claim every x: Int, y: Int {
    @has(x, y) == any piece in result { piece.has(x, y) }
  }

  claim every a in result {
    every b in result {
      a == b or every x: Int, y: Int { not (a.has(x, y) and b.has(x, y)) }
    }
  }

  // Each span leads to an earlier one of its piece, and the piece's first leads to itself.
  var leaders = List.filled_by(@spans.size, i => i), above = 0
  for i, span in @spans {
    while (@spans[above].y + 1, @spans[above].end) < (span.y, span.start) { above += 1 }
    var other = above
    while @spans[other].y < span.y and @spans[other].start <= span.end {
      mine = first_of_piece(edit leaders, i)
      theirs = first_of_piece(edit leaders, other)
      leaders[max(mine, theirs)] = min(mine, theirs)
      other += 1
    }
  }

  var pieces = Map<Int, Region>()
  for i, span in @spans {
    invariant every _, piece in pieces {
      not piece.spans.is_empty() and every own in piece.spans { @spans[..i].has(own) }
    }

    invariant every a, one in pieces {
      every b, other in pieces {
        a == b or every own in one.spans { not other.spans.has(own) }
      }
    }

    invariant every k in 0..i {
      any _, piece in pieces { piece.spans.has(@spans[k]) }
    }

    pieces.get_or_insert(first_of_piece(edit leaders, i), Region {}).spans.push(span)
  }

  spec all = pieces.values()
  prove every a in all {
    every span in a.spans { @spans.has(span) }
  }

  prove every a in all {
    every b in all {
      a == b or every span in a.spans { not b.spans.has(span) }
    }
  }

  prove every one in @spans {
    every other in @spans {
      one == other or is_before(one, other) or is_before(other, one)
    }
  }

  pieces.values()
}

fn first_of_piece(edit leaders: [Int], span: Int) -> Int {
  var at = span
  while leaders[at] != at {
    leaders[at] = leaders[leaders[at]]
    at = leaders[at]
  }

  at
}

// Returns the column and row of one of its pixels, about halfway down it.
pub fn Region.landmark(self) -> (Int, Int)? {
  span = try @spans.get(@spans.size / 2)
  ((span.start + span.end - 1) / 2, span.y)
}
