import ./sketches { Patch, covers, region_of, sketch, small_grid }

const ten_a_pixel = Steps { straight: 10 * 16384, diagonal: 14 * 16384, knight: 22 * 16384 }

test "shapes are drawn in order, and walls spread until they meet the surface" {
  var slab = Slab(Grid { width: 9, height: 1 }, 50, 20)
  slab.raise(sketch("...###..."), 75, ten_a_pixel)
  expect slab.rows == [[50, 55, 65, 75, 75, 75, 65, 55, 50]]
  slab.sink(sketch("......#.."), 30, ten_a_pixel)
  expect slab.rows == [[50, 55, 65, 60, 50, 40, 30, 40, 50]]
  slab.raise(sketch("........#"), 60, ten_a_pixel)
  expect slab.rows == [[50, 55, 65, 60, 50, 40, 40, 50, 60]]
}

type Level = u16 where 2000 <= it <= 9000

data Stroke { is_raised: Bool, patch: Patch, level: Level, is_gentle: Bool }

test "however shapes cross, no wall is steeper than the steepest of them" (strokes: List<Stroke>) {
  var slab = Slab(small_grid, 5000, 2000)
  for stroke in strokes {
    face = region_of([stroke.patch])
    steps = Steps(if stroke.is_gentle { 40.0 } else { 10.0 }, 100)
    if stroke.is_raised {
      slab.raise(face, stroke.level, steps)
    } else {
      slab.sink(face, stroke.level, steps)
    }

    for span in face.spans {
      for pixel in slab.rows[span.y][span.start..span.end] {
        expect if stroke.is_raised { pixel >= stroke.level } else { pixel <= stroke.level }
      }
    }
  }

  // At 10 degrees, a wall climbs 567.1 micrometers in 100, and 802.0 along a pixel's diagonal.
  for y in 0..11 {
    for x in 0..11 {
      here = Int(slab.rows[y][x])
      expect here >= 2000
      expect (here - slab.rows[y][x + 1]).abs() <= 567 and (here - slab.rows[y + 1][x]).abs() <= 567
      expect (here - slab.rows[y + 1][x + 1]).abs() <= 802
      expect (Int(slab.rows[y][x + 1]) - slab.rows[y + 1][x]).abs() <= 802
    }
  }
}
