// A rectangular block of rubber that shapes are drawn into, before the sole is cut out of it.
//
// Each shape is a flat face with walls that slope away from it, and each pixel takes the higher or
// the lower of that and what was there. Slopes never add up, so no wall gets steeper.
import ./region { Grid, Region }
import ./walls { Gap, Steps, Sweep, wall_gap }

// Each pixel is a thickness in micrometers.
pub type Slab {
  pub readonly grid: Grid,
  pub readonly minimum: u16,
  pub readonly rows: List<List<u16>>,
  top: u16,  // No pixel is thicker, so a groove's walls can stop here.
}
  // Whatever is drawn, in whatever order, no pixel is thinner than the minimum.
  claim every row in @rows { is_at_least(row, @minimum) }
  claim fills(@rows, @grid) and every row in @rows {
    every pixel in row { pixel <= @top }
  }

pub spec fn fills(rows: [List<u16>], grid: Grid) -> Bool {
  rows.size == grid.height and every row in rows { row.size == grid.width }
}

pub spec fn is_at_least(pixels: [u16], minimum: u16) -> Bool {
  every pixel in pixels { pixel >= minimum }
}

pub fn Slab.new(grid: Grid, thickness: u16, minimum: u16) -> Slab {
  require minimum <= thickness
  claim result.grid == grid and result.minimum == minimum
  claim every row in result.rows {
    every pixel in row { pixel == thickness }
  }

  rows = List.filled(grid.height, List.filled(grid.width, thickness))
  Slab { grid, minimum, rows, top: thickness }
}

// Adds rubber, so that the face is at least `level` thick.
pub fn Slab.raise(edit self, face: Region, level: u16, steps: Steps) {
  claim @grid == old @grid and @minimum == old @minimum
  claim every y, row in @rows {
    every x, pixel in row {
      pixel == max((old @rows)[y][x], level - wall_gap(face, @grid, steps, x, y))
    }
  }

  if level <= @minimum { return }
  @top = max(@top, level)
  raise_swept(edit @rows, Sweep(face, @grid, steps, :down, level - @minimum), level)
  raise_swept(edit @rows, Sweep(face, @grid, steps, :up, level - @minimum), level)
}

// Removes rubber, so that the face is at most `level` thick.
pub fn Slab.sink(edit self, face: Region, level: u16, steps: Steps) {
  require level >= @minimum
  claim @grid == old @grid and @minimum == old @minimum
  claim every y, row in @rows {
    every x, pixel in row {
      pixel == min((old @rows)[y][x], level + wall_gap(face, @grid, steps, x, y))
    }
  }

  if level >= @top { return }
  sink_swept(edit @rows, Sweep(face, @grid, steps, :down, @top - level), level)
  sink_swept(edit @rows, Sweep(face, @grid, steps, :up, @top - level), level)
}

// Returns the rows, with no rubber left in the waste.
pub fn Slab.cut_away(take self, waste: Region) -> List<List<u16>> {
  claim result.size == (old @rows).size
  claim every y, row in result {
    row.size == (old @rows)[y].size and every x, pixel in row {
      pixel == if region.is_covered(waste.spans, x, y) { 0 } else { (old @rows)[y][x] }
    }
  }

  Slab { rows: all_rows, .. } = take self
  var rows = all_rows
  for span in waste.spans { rows[span.y][span.start..span.end].fill(0) }
  rows
}

fn raise_swept(edit rows: [List<u16>], take sweep: Sweep, level: u16) {
  proved require fills(rows, sweep.grid)
  proved require every row in rows {
    every pixel in row { pixel >= level - walls.micrometers(sweep.limit) }
  }

  claim fills(rows, (old sweep).grid)
  claim every y, row in rows {
    every x, pixel in row {
      pixel
        == if walls.is_ahead(y, (old sweep).y, (old sweep).heading) {
          max((old rows)[y][x], level - (old sweep).micrometers_at(x, y))
        } else {
          (old rows)[y][x]
        }
    }
  }

  spec first = sweep
  while sweep.advance() {
    invariant sweep.continues(first) and fills(rows, sweep.grid)
    invariant every y, row in rows {
      every x, pixel in row {
        pixel
          == if walls.is_ahead(y, first.y, first.heading)
              and not walls.is_ahead(y, sweep.y, first.heading) {
                max((old rows)[y][x], level - first.micrometers_at(x, y))
              } else {
                (old rows)[y][x]
              }
      }
    }

    (start, gaps) = sweep.run()
    raise_run(edit rows[sweep.y][start..start + gaps.size], gaps, level)
  }
}

fn sink_swept(edit rows: [List<u16>], take sweep: Sweep, level: u16) {
  proved require fills(rows, sweep.grid)
  proved require every row in rows {
    every pixel in row { pixel <= level + walls.micrometers(sweep.limit) }
  }

  claim fills(rows, (old sweep).grid)
  claim every y, row in rows {
    every x, pixel in row {
      pixel
        == if walls.is_ahead(y, (old sweep).y, (old sweep).heading) {
          min((old rows)[y][x], level + (old sweep).micrometers_at(x, y))
        } else {
          (old rows)[y][x]
        }
    }
  }

  spec first = sweep
  while sweep.advance() {
    invariant sweep.continues(first) and fills(rows, sweep.grid)
    invariant every y, row in rows {
      every x, pixel in row {
        pixel
          == if walls.is_ahead(y, first.y, first.heading)
              and not walls.is_ahead(y, sweep.y, first.heading) {
                min((old rows)[y][x], level + first.micrometers_at(x, y))
              } else {
                (old rows)[y][x]
              }
      }
    }

    (start, gaps) = sweep.run()
    sink_run(edit rows[sweep.y][start..start + gaps.size], gaps, level)
  }
}

simd fn raise_run(edit pixels: [u16], gaps: [Gap], level: u16) {
  require pixels.size == gaps.size
  claim every x in 0..pixels.size {
    pixels[x] == max((old pixels)[x], level - walls.micrometers(gaps[x]))
  }

  for x in 0..pixels.size {
    pixels[x] = u16(max(i32(pixels[x]), i32(level) - walls.micrometers(gaps[x])))
  }
}

simd fn sink_run(edit pixels: [u16], gaps: [Gap], level: u16) {
  require pixels.size == gaps.size
  claim every x in 0..pixels.size {
    pixels[x] == min((old pixels)[x], level + walls.micrometers(gaps[x]))
  }

  for x in 0..pixels.size {
    pixels[x] = u16(min(i32(pixels[x]), i32(level) + walls.micrometers(gaps[x])))
  }
}
