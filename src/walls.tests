import ./plain { path_cost }
import ./sketches { Patch, region_of, region_where, sketch, small_grid }

fn gaps_around(face: Region, grid: Grid, steps: Steps, height: u16) -> List<List<Int>> {
  var rows = List.filled(grid.height, List.filled(grid.width, Int(height) * 16384))
  for heading in Heading.all {
    var sweep = Sweep(face, grid, steps, heading, height)
    while sweep.advance() {
      (start, gaps) = sweep.run()
      for i, gap in gaps {
        rows[sweep.y][start + i] = min(rows[sweep.y][start + i], Int(gap))
      }
    }
  }

  rows
}

test "the gaps around one pixel are those of its straight, diagonal and knight's steps" {
  steps = Steps { straight: 5 * 16384, diagonal: 7 * 16384, knight: 11 * 16384 }
  gaps = gaps_around(sketch("..... .#... ....."), Grid { width: 5, height: 4 }, steps, 15)
  expect gaps.map(row => row.map(gap => gap / 16384))
    == [[7, 5, 7, 11, 15], [5, 0, 5, 10, 15], [7, 5, 7, 11, 15], [11, 10, 11, 14, 15]]
}

type Degrees = Int where 1 <= it <= 89

test "each gap is that of the nearest pixel of the face" (
  patches: List<Patch>,
  degrees: Degrees,
  height: u16,
) {
  face = region_of(patches.first_items(4))
  steps = Steps(F64(degrees), 100)
  for y, row in gaps_around(face, small_grid, steps, height) {
    for x, gap in row {
      var nearest = Int(height) * 16384
      for span in face.spans {
        nearest = min(nearest, path_cost(x - x.clamp(span.start, span.end - 1), y - span.y, steps))
      }

      expect gap == nearest
    }
  }
}

test "a footprint ends where the wall has exactly its height" {
  steps = Steps { straight: 5 * 16384, diagonal: 7 * 16384, knight: 11 * 16384 }
  (face, grid) = (sketch("..... .#... ....."), Grid { width: 5, height: 4 })
  expect footprint(face, grid, steps, 10) == sketch("###.. ###.. ###.. .....")
  expect footprint(face, grid, steps, 11) == sketch("###.. ####. ###.. .#...")
  expect footprint(face, grid, steps, 5) == face
}

test "a footprint has the pixels that some pixel of the face is too near" (
  patches: List<Patch>,
  degrees: Degrees,
  height: u8,
) {
  face = region_of(patches.first_items(4))
  steps = Steps(F64(degrees), 50)
  expect footprint(face, small_grid, steps, height) == region_where(small_grid, (x, y) => {
    face.spans.any(span => {
      path_cost(x - x.clamp(span.start, span.end - 1), y - span.y, steps) < Int(height) * 16384
    })
  })
}

test "in every direction, a wall is at most 3% gentler than its slope, and never steeper" {
  slope = each(0.1, 3.0, 10.0, 45.0, 89.0)
  pixel = each(u16(1), u16(50))
  steps = Steps(slope, pixel)
  for dx in 1..=40 {
    for dy in 0..=dx {
      exact = F64(dx * dx + dy * dy).sqrt() * F64(pixel) * 16384.0 / slope.to_radians().tan()
      expect 0.97 * exact <= F64(path_cost(dx, dy, steps)) <= exact
    }
  }
}

test "every slope and pixel has steps, and they're never too steep along a row" (
  slope: Slope,
  pixel: u16,
) {
  exact = F64(pixel) * 16384.0 / slope.to_radians().tan()

  // A step is 2.7% gentler than asked, and then rounded down.
  expect min(0.973 * exact - 1.0, 65_535.0 * 16384.0) <= F64(Steps(slope, pixel).straight) <= exact
}

test "at the finest pixel and nearly flat, rounding takes a step just over 3% under its 292.8" {
  expect Steps(88.97615079045252, 1).straight == 284
}
