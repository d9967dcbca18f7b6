import ./plain { path_cost }
import ./region { Span }
import ./sketches { Patch, covers, region_of, sketch, small_grid }

const ten_a_pixel = Steps { straight: 10 * 16384, diagonal: 14 * 16384, knight: 22 * 16384 }

test "shapes are drawn in order, and walls spread until they meet the surface" {
  var slab = Slab(Grid { width: 9, height: 1 }, 50, 20)
  slab.raise(sketch("...###..."), 75, ten_a_pixel)
  expect slab.rows == [[50, 55, 65, 75, 75, 75, 65, 55, 50]]
  slab.sink(sketch("......#.."), 30, ten_a_pixel)
  expect slab.rows == [[50, 55, 65, 60, 50, 40, 30, 40, 50]]
  slab.raise(sketch("........#"), 60, ten_a_pixel)
  expect slab.rows == [[50, 55, 65, 60, 50, 40, 40, 50, 60]]
}

type Level = u16 where 2000 <= it <= 9000

data Stroke { is_raised: Bool, patch: Patch, level: Level, is_gentle: Bool }

test "however shapes cross, no wall is steeper than the steepest of them" (strokes: List<Stroke>) {
  var slab = Slab(small_grid, 5000, 2000)
  for stroke in strokes {
    face = region_of([stroke.patch])
    steps = Steps(if stroke.is_gentle { 40.0 } else { 10.0 }, 100)
    if stroke.is_raised {
      slab.raise(face, stroke.level, steps)
    } else {
      slab.sink(face, stroke.level, steps)
    }

    for span in face.spans {
      for pixel in slab.rows[span.y][span.start..span.end] {
        expect if stroke.is_raised { pixel >= stroke.level } else { pixel <= stroke.level }
      }
    }
  }

  // At 10 degrees, a wall climbs 567.1 micrometers in 100, and 802.0 along a pixel's diagonal.
  for y in 0..11 {
    for x in 0..11 {
      here = Int(slab.rows[y][x])
      expect here >= 2000
      expect (here - slab.rows[y][x + 1]).abs() <= 567 and (here - slab.rows[y + 1][x]).abs() <= 567
      expect (here - slab.rows[y + 1][x + 1]).abs() <= 802
      expect (Int(slab.rows[y][x + 1]) - slab.rows[y + 1][x]).abs() <= 802
    }
  }
}

type Place = Int where 0 <= it < 150

// Two pixels, which may be far apart.
data Dots { is_raised: Bool, level: Level, is_gentle: Bool, places: [(Place, Place); 2] }

test "a wall runs on into whatever is in its way, however far off that is" (shapes: List<Dots>) {
  grid = Grid { width: 150, height: 150 }
  var slab = Slab(grid, 5000, 2000), expected = copy slab.rows
  for dots in shapes.first_items(6) {
    face = Region.of(dots.places.map(((x, y)) => Span { y, start: x, end: x + 1 }))
    steps = Steps(if dots.is_gentle { 75.0 } else { 10.0 }, 100)
    if dots.is_raised {
      slab.raise(face, dots.level, steps)
    } else {
      slab.sink(face, dots.level, steps)
    }

    for (from_x, from_y) in dots.places {
      for y in 0..grid.height {
        for x in 0..grid.width {
          (had, gap) = (Int(expected[y][x]), path_cost(x - from_x, y - from_y, steps) / 16_384)
          expected[y][x] = u16(
            if dots.is_raised { max(had, dots.level - gap) } else { min(had, dots.level + gap) }
          )
        }
      }
    }
  }

  expect slab.rows == expected
}
