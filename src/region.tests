import ./sketches { Patch, covers, region_of, region_where, sketch, small_grid }

test "spans that touch or overlap are joined" {
  region = Region.of([
    Span { y: 1, start: 0, end: 1 },
    Span { y: 0, start: 4, end: 6 },
    Span { y: 0, start: 1, end: 4 },
    Span { y: 0, start: 2, end: 3 },
  ])

  expect region.spans == [Span { y: 0, start: 1, end: 6 }, Span { y: 1, start: 0, end: 1 }]
  expect region.area() == 6
  expect region.spans == sketch(".##### #.....").spans
}

test "a region has just the pixels of its spans" (patches: List<Patch>) {
  region = region_of(patches)
  var count = 0
  for y in 0..small_grid.height {
    for x in 0..small_grid.width {
      expect covers(region, x, y) == patches.any(patch => patch.has(x, y))
      expect region.contains(x, y) == covers(region, x, y)
      count += Int(covers(region, x, y))
    }
  }

  expect region.area() == count
}

test "an intersection has the pixels that are in both" (first: List<Patch>, second: List<Patch>) {
  a = region_of(first)
  b = region_of(second)
  expected = region_where(small_grid, (x, y) => covers(a, x, y) and covers(b, x, y))
  expect a.intersection(b) == expected
}

test "a difference has the pixels that are only in the first" (
  first: List<Patch>,
  second: List<Patch>,
) {
  a = region_of(first)
  b = region_of(second)
  expect a.without(b) == region_where(small_grid, (x, y) => covers(a, x, y) and not covers(b, x, y))
}

test "a pixel is near a region that's within so many rows and columns" {
  region = sketch("..... ..... ..... ...##")
  expect region_where(small_grid, (x, y) => region.is_near(x, y, 2))
    == sketch("....... .###### .###### .###### .###### .######")
}

test "a complement has all the other pixels" (patches: List<Patch>) {
  region = region_of(patches)
  expect region.complement(small_grid)
    == region_where(small_grid, (x, y) => not covers(region, x, y))
}

test "an image's pixels are picked by their values" {
  rows: List<List<u16>> = [[1, 2, 3, 4], [3, 0, 65_535, 2]]
  expect Region.with_values(rows, 2, 3) == sketch(".##. #..#")
  expect Region.with_values(rows, 3, 2) == Region.empty()
}

// Grows the seed by a pixel in every direction, for as long as it gains any of the region.
fn flood(seed: Span, region: Region) -> Region {
  var reached = Region.of([seed])
  loop {
    grown = region_where(small_grid, (x, y) => {
      reached.spans.any(span => (span.y - y).abs() <= 1 and span.start - 1 <= x <= span.end)
    }).intersection(region)

    if grown == reached { return reached }
    reached = grown
  }
}

test "the pieces are what floods reach, and make up the whole" (rows: [u16; 6]) {
  region = region_where(small_grid, (x, y) => y < 6 and ((rows[y] *% 40_503) >> x) & 1 == 1)
  pieces = region.pieces()
  expect Region.union(pieces) == region
  expect pieces.sum(piece => piece.area()) == region.area()
  for piece in pieces {
    expect flood(piece.spans[0], region) == piece
    expect piece.landmark() is some((x, y)) and covers(piece, x, y)
  }
}

test "arms that only meet lower down are one piece, and a blank row parts two" {
  expect sketch("#.#.# #.#.# .#.#. ..... ..#..").pieces().map(piece => piece.area()) == [8, 1]
}

test "a mirrored region has each pixel on the other side" (patches: List<Patch>) {
  region = region_of(patches)
  expect region.mirrored(small_grid)
    == region_where(small_grid, (x, y) => covers(region, 11 - x, y))
}

test "a region grows by a pixel in all eight directions" {
  expect sketch("....... .#...#. .#..... .......").grown()
    == sketch("###.### ###.### ###.### ###....")
}
