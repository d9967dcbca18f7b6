import ./sketches { Patch, covers, region_of, region_where, sketch, small_grid }

test "spans that touch or overlap are joined" {
  region = Region.of([
    Span { y: 1, start: 0, end: 1 },
    Span { y: 0, start: 4, end: 6 },
    Span { y: 0, start: 1, end: 4 },
    Span { y: 0, start: 2, end: 3 },
  ])

  expect region.spans == [Span { y: 0, start: 1, end: 6 }, Span { y: 1, start: 0, end: 1 }]
  expect region.area() == 6
  expect region.spans == sketch(".##### #.....").spans
}

test "a region has just the pixels of its spans" (patches: List<Patch>) {
  region = region_of(patches)
  var count = 0
  for y in 0..small_grid.height {
    for x in 0..small_grid.width {
      expect covers(region, x, y) == patches.any(patch => patch.has(x, y))
      count += Int(covers(region, x, y))
    }
  }

  expect region.area() == count
}

test "an intersection has the pixels that are in both" (first: List<Patch>, second: List<Patch>) {
  a = region_of(first)
  b = region_of(second)
  expected = region_where(small_grid, (x, y) => covers(a, x, y) and covers(b, x, y))
  expect a.intersection(b) == expected
}

test "a complement has all the other pixels" (patches: List<Patch>) {
  region = region_of(patches)
  expect region.complement(small_grid)
    == region_where(small_grid, (x, y) => not covers(region, x, y))
}
