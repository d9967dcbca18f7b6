// A rectangular block of rubber that shapes are drawn into, before the sole is cut out of it.
//
// Each shape is a flat face with walls that slope away from it, and each pixel takes the higher or
// the lower of that and what was there. Slopes never add up, so no wall gets steeper.
import ./jobs { Direction }
import ./region { Grid, Region }
import ./tiles { Tiles }
import ./walls { Gap, Steps, Sweep, wall_gap }

// Each pixel is a thickness in micrometers.
pub type Slab {
  pub readonly grid: Grid,
  pub readonly minimum: u16,
  pub readonly rows: List<List<u16>>,
  highest_level: u16,  // No pixel is thicker, so a groove's walls can stop here.
  tiles: Tiles,
}
  // Whatever is drawn, in whatever order, no pixel is thinner than the minimum.
  claim every row in @rows { is_at_least(row, @minimum) }
  claim fills(@rows, @grid) and every row in @rows {
    every pixel in row { pixel <= @highest_level }
  }
  claim @tiles.describe(@rows)

pub spec fn fills(rows: [List<u16>], grid: Grid) -> Bool {
  rows.size == grid.height and every row in rows { row.size == grid.width }
}

pub spec fn is_at_least(pixels: [u16], minimum: u16) -> Bool {
  every pixel in pixels { pixel >= minimum }
}

pub fn Slab.new(grid: Grid, thickness: u16, minimum: u16) -> Slab {
  require minimum <= thickness
  claim result.grid == grid and result.minimum == minimum
  claim every row in result.rows {
    every pixel in row { pixel == thickness }
  }

  rows = List.filled(grid.height, List.filled(grid.width, thickness))
  Slab { grid, minimum, rows, highest_level: thickness, tiles: Tiles(grid) }
}

// Adds rubber, so that the face is at least `level` thick.
pub fn Slab.raise(edit self, face: Region, level: u16, steps: Steps) {
  claim @grid == old @grid and @minimum == old @minimum
  claim every y, row in @rows {
    every x, pixel in row {
      pixel == max((old @rows)[y][x], level - wall_gap(face, @grid, steps, x, y))
    }
  }

  if level <= @minimum { return }
  @highest_level = max(@highest_level, level)
  height = @wall_height(face, :raised, level, steps)
  raise_swept(edit @rows, edit @tiles, Sweep(face, @grid, steps, :down, height), level)
  raise_swept(edit @rows, edit @tiles, Sweep(face, @grid, steps, :up, height), level)
}

// Removes rubber, so that the face is at most `level` thick.
pub fn Slab.sink(edit self, face: Region, level: u16, steps: Steps) {
  require level >= @minimum
  claim @grid == old @grid and @minimum == old @minimum
  claim every y, row in @rows {
    every x, pixel in row {
      pixel == min((old @rows)[y][x], level + wall_gap(face, @grid, steps, x, y))
    }
  }

  if level >= @highest_level { return }
  height = @wall_height(face, :sunken, level, steps)
  sink_swept(edit @rows, edit @tiles, Sweep(face, @grid, steps, :down, height), level)
  sink_swept(edit @rows, edit @tiles, Sweep(face, @grid, steps, :up, height), level)
}

// Returns how much of the wall around a face has to be drawn. The rest would be buried in the
// rubber if the face is raised, or above it if it's sunken.
fn Slab.wall_height(
  edit self,
  face: Region,
  direction: Direction,
  level: u16,
  steps: Steps,
) -> u16 {
  proved require if direction is :raised { @minimum <= level } else { level <= @highest_level }
  claim identical(self, Slab { ..old self, tiles: @tiles })
  claim every y, row in @rows {
    every x, pixel in row {
      short_of(level, direction, pixel) <= max(result, wall_gap(face, @grid, steps, x, y))
    }
  }

  most = short_of(level, direction, if direction is :raised { @minimum } else { @highest_level })
  frame = face.frame()
  reach = walls.reach(frame, steps, most)
  proof walls.ends_in_rect(face, frame, @grid, steps, most)

  // A wall that's so short is quicker to draw than the tiles are to measure.
  if frame.left - reach.left < tiles.side { return most }

  near = tiles.covering(reach, @grid)
  var height: u16 = 0
  for down in near.first_row..near.last_row + 1 {
    for across in near.left..near.right + 1 {
      invariant every y, row in @rows {
        every x, pixel in row {
          (near.has(x / tiles.side, y / tiles.side)
              and (y / tiles.side, x / tiles.side) >= (down, across))
            or short_of(level, direction, pixel) <= max(height, wall_gap(face, @grid, steps, x, y))
        }
      }

      range = @tiles.range_of(across, down, @rows)
      needed = short_of(level, direction, if direction is :raised { range.low } else { range.high })
      if needed <= height { continue }
      needed_reach = walls.reach(frame, steps, needed)
      proof walls.ends_in_rect(face, frame, @grid, steps, needed)
      if needed_reach.overlaps(tiles.rect_of(across, down)) { height = needed }
      if height >= most { return height }
    }
  }

  height
}

// Returns how far a pixel would have to be raised or sunk to reach a level.
fn short_of(level: u16, direction: Direction, pixel: u16) -> u16 {
  match direction {
    :raised => level - min(pixel, level)
    :sunken => max(pixel, level) - level
  }
}

// Returns the rows, with no rubber left in the waste.
pub fn Slab.cut_away(take self, waste: Region) -> List<List<u16>> {
  claim result.size == (old @rows).size
  claim every y, row in result {
    row.size == (old @rows)[y].size and every x, pixel in row {
      pixel == if region.is_covered(waste.spans, x, y) { 0 } else { (old @rows)[y][x] }
    }
  }

  Slab { rows: all_rows, .. } = take self
  var rows = all_rows
  for span in waste.spans { rows[span.y][span.start..span.end].fill(0) }
  rows
}

fn raise_swept(edit rows: [List<u16>], edit tiles: Tiles, take sweep: Sweep, level: u16) {
  proved require fills(rows, sweep.grid) and tiles.describe(rows)
  proved require every y, row in rows {
    every x, pixel in row {
      pixel >= level - max(walls.micrometers(sweep.limit), sweep.micrometers_at(x, y))
    }
  }

  claim fills(rows, (old sweep).grid) and tiles.describe(rows)
  claim every y, row in rows {
    every x, pixel in row {
      pixel
        == if walls.is_ahead(y, (old sweep).y, (old sweep).heading) {
          max((old rows)[y][x], level - (old sweep).micrometers_at(x, y))
        } else {
          (old rows)[y][x]
        }
    }
  }

  spec first = sweep
  while sweep.advance() {
    invariant sweep.continues(first) and fills(rows, sweep.grid) and tiles.describe(rows)
    invariant every y, row in rows {
      every x, pixel in row {
        pixel
          == if walls.is_ahead(y, first.y, first.heading)
              and not walls.is_ahead(y, sweep.y, first.heading) {
                max((old rows)[y][x], level - first.micrometers_at(x, y))
              } else {
                (old rows)[y][x]
              }
      }
    }

    (start, gaps) = sweep.run()
    raise_run(edit rows[sweep.y][start..start + gaps.size], gaps, sweep.limit, level)
    tiles.forget(sweep.y, start, start + gaps.size)
  }
}

fn sink_swept(edit rows: [List<u16>], edit tiles: Tiles, take sweep: Sweep, level: u16) {
  proved require fills(rows, sweep.grid) and tiles.describe(rows)
  proved require every y, row in rows {
    every x, pixel in row {
      pixel <= level + max(walls.micrometers(sweep.limit), sweep.micrometers_at(x, y))
    }
  }

  claim fills(rows, (old sweep).grid) and tiles.describe(rows)
  claim every y, row in rows {
    every x, pixel in row {
      pixel
        == if walls.is_ahead(y, (old sweep).y, (old sweep).heading) {
          min((old rows)[y][x], level + (old sweep).micrometers_at(x, y))
        } else {
          (old rows)[y][x]
        }
    }
  }

  spec first = sweep
  while sweep.advance() {
    invariant sweep.continues(first) and fills(rows, sweep.grid) and tiles.describe(rows)
    invariant every y, row in rows {
      every x, pixel in row {
        pixel
          == if walls.is_ahead(y, first.y, first.heading)
              and not walls.is_ahead(y, sweep.y, first.heading) {
                min((old rows)[y][x], level + first.micrometers_at(x, y))
              } else {
                (old rows)[y][x]
              }
      }
    }

    (start, gaps) = sweep.run()
    sink_run(edit rows[sweep.y][start..start + gaps.size], gaps, sweep.limit, level)
    tiles.forget(sweep.y, start, start + gaps.size)
  }
}

// A gap that's at the limit stands for any larger one, so it leaves its pixel alone.
simd fn raise_run(edit pixels: [u16], gaps: [Gap], limit: Gap, level: u16) {
  require pixels.size == gaps.size
  claim every x in 0..pixels.size {
    pixels[x]
      == if gaps[x] < limit {
        max((old pixels)[x], level - walls.micrometers(gaps[x]))
      } else {
        (old pixels)[x]
      }
  }

  for x in 0..pixels.size {
    drawn = u16(max(i32(pixels[x]), i32(level) - walls.micrometers(gaps[x])))
    pixels[x] = if gaps[x] < limit { drawn } else { pixels[x] }
  }
}

simd fn sink_run(edit pixels: [u16], gaps: [Gap], limit: Gap, level: u16) {
  require pixels.size == gaps.size
  claim every x in 0..pixels.size {
    pixels[x]
      == if gaps[x] < limit {
        min((old pixels)[x], level + walls.micrometers(gaps[x]))
      } else {
        (old pixels)[x]
      }
  }

  for x in 0..pixels.size {
    drawn = u16(min(i32(pixels[x]), i32(level) + walls.micrometers(gaps[x])))
    pixels[x] = if gaps[x] < limit { drawn } else { pixels[x] }
  }
}
