// A rectangular block of rubber that shapes are drawn into, before the sole is cut out of it.
//
// Each shape is a flat face with walls that slope away from it, and each pixel takes the higher or
// the lower of that and what was there. Slopes never add up, so no wall gets steeper.
import ./region { Grid, Region }
import ./walls { Gap, Heading, Steps, Sweep }

// Each pixel is a thickness in micrometers.
pub type Slab {
  pub readonly grid: Grid,
  pub readonly minimum: u16,
  pub readonly rows: List<List<u16>>,
  top: u16,  // No pixel is thicker, so a groove's walls can stop here.
}
  // Whatever is drawn, in whatever order, no pixel is thinner than the minimum.
  claim every row in @rows { is_at_least(row, @minimum) }

pub spec fn is_at_least(pixels: [u16], minimum: u16) -> Bool {
  every pixel in pixels { pixel >= minimum }
}

pub fn Slab.new(grid: Grid, thickness: u16, minimum: u16) -> Slab {
  require minimum <= thickness

  rows = List.filled(grid.height, List.filled(grid.width, thickness))
  Slab { grid, minimum, rows, top: thickness }
}

// Adds rubber, so that the face is at least `level` thick.
pub fn Slab.raise(edit self, face: Region, level: u16, steps: Steps) {
  if level <= @minimum { return }
  @top = max(@top, level)
  for heading in Heading.all {
    var sweep = Sweep(face, @grid, steps, heading, level - @minimum)
    while sweep.advance() {
      (x, gaps) = sweep.run()
      raise_run(edit @rows[sweep.y][x..x + gaps.size], gaps, level)
    }
  }
}

// Removes rubber, so that the face is at most `level` thick.
pub fn Slab.sink(edit self, face: Region, level: u16, steps: Steps) {
  require level >= @minimum

  if level >= @top { return }
  for heading in Heading.all {
    var sweep = Sweep(face, @grid, steps, heading, @top - level)
    while sweep.advance() {
      (x, gaps) = sweep.run()
      sink_run(edit @rows[sweep.y][x..x + gaps.size], gaps, level)
    }
  }
}

// Returns the rows, with no rubber left in the waste.
pub fn Slab.cut_away(take self, waste: Region) -> List<List<u16>> {
  claim result.size == (old @rows).size
  claim every y, row in result {
    row.size == (old @rows)[y].size and every x, pixel in row {
      pixel == if region.is_covered(waste.spans, x, y) { 0 } else { (old @rows)[y][x] }
    }
  }

  Slab { rows: all_rows, .. } = take self
  var rows = all_rows
  for span in waste.spans { rows[span.y][span.start..span.end].fill(0) }
  rows
}

simd fn raise_run(edit pixels: [u16], gaps: [Gap], level: u16) {
  require pixels.size == gaps.size
  claim every x in 0..pixels.size { pixels[x] >= (old pixels)[x] }

  for x in 0..pixels.size {
    pixels[x] = u16(max(i32(pixels[x]), i32(level) - walls.micrometers(gaps[x])))
  }
}

simd fn sink_run(edit pixels: [u16], gaps: [Gap], level: u16) {
  require pixels.size == gaps.size
  claim every x in 0..pixels.size { pixels[x] >= min((old pixels)[x], level) }

  for x in 0..pixels.size {
    pixels[x] = u16(min(i32(pixels[x]), i32(level) + walls.micrometers(gaps[x])))
  }
}
