part of region

// A set of pixels has only one list of spans, so `==` on regions compares their pixels.
pub proof fn same_pixels(a: [Span], b: [Span]) {
  require is_in_order(a), is_in_order(b)
  decreases a.size
  claim a == b or any x: Int, y: Int { is_covered(a, x, y) != is_covered(b, x, y) }

  if every x: Int, y: Int { is_covered(a, x, y) == is_covered(b, x, y) } {
    if a.size > 0 {
      prove is_covered(a, a[0].start, a[0].y) and not is_covered(a, a[0].end, a[0].y)
    }

    if b.size > 0 {
      prove is_covered(b, b[0].start, b[0].y) and not is_covered(b, b[0].end, b[0].y)
    }

    if a.size > 0 and b.size > 0 {
      prove a[0] == b[0]

      same_pixels(a[1..], b[1..])
    }
  }
}

// Spans don't touch, so pixels that are side by side are all in one.
pub proof fn in_one_span(region: Region, x: Int, y: Int, length: Int) {
  require length > 0
  claim region.has_run(x, y, length) == every i in x..x + length { region.has(i, y) }

  if every i in x..x + length { region.has(i, y) } {
    prove every span in region.spans { not region.has(span.end, span.y) }
  }
}
