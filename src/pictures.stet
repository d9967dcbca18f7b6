// The pictures that are made of each sole.
import ./jobs { Job }
import ./png { Color }
import ./soles { Sole }

// Each case's name ends its file's name.
pub type Picture = height | relief | thin

pub fn Picture.png(self, sole: Sole, job: Job) -> List<u8> {
  match self {
    :height => height_image(sole, job)
    :relief => relief_picture(sole, job)
    :thin => thin_map(sole, job)
  }
}

fn height_image(sole: Sole, job: Job) -> List<u8> {
  png.encode(sole.grid, job.pixel, :gray16, (y, edit row) => paint_heights(sole.rows[y], edit row))
}

simd fn paint_heights(thicknesses: [u16], edit row: [u8]) {
  require row.size == 2 * thicknesses.size

  for x, thickness in thicknesses { row.store_be16(2 * x, thickness) }
}

const background: u8 = 255

// In micrometers: the distance between a pixel's two neighbors, and the thicknesses to be shown.
data Shading { run: F32, low: F32, range: F32 }

fn relief_picture(sole: Sole, job: Job) -> List<u8> {
  range = F32(job.thickest() - job.minimum) + 1.0
  scale = Shading { run: 2.0 * F32(job.pixel), low: F32(job.minimum), range }
  png.encode(sole.grid, job.pixel, :gray8, (y, edit row) => {
    // The image's border is always outside the sole.
    row.fill(background)
    if 0 < y < sole.grid.height - 1 {
      paint_relief(
        sole.rows[y - 1],
        sole.rows[y],
        sole.rows[y + 1],
        scale,
        edit row[1..row.size - 1],
      )
    }
  })
}

// Lights the sole from the upper left. Thicker rubber is lighter too, which tells flat faces apart.
simd fn paint_relief(above: [u16], level: [u16], below: [u16], scale: Shading, edit row: [u8]) {
  require above.size == row.size + 2, level.size == above.size, below.size == above.size

  for x in 0..row.size {
    rightward = F32(level[x + 2]) - F32(level[x])
    downward = F32(below[x + 1]) - F32(above[x + 1])
    length = (rightward * rightward + downward * downward + scale.run * scale.run).sqrt()
    light = (0.45 * rightward + 0.6 * downward + 0.66 * scale.run) / length
    tone = (F32(level[x + 1]) - scale.low) / scale.range
    gray = u8((45.0 + 105.0 * light + 95.0 * tone).to_int_clamped(0, 245))
    row[x] = if level[x + 1] == 0 { background } else { gray }
  }
}

// The colors of the map of thin spots. The grays are there to show where in the pattern a spot is.
table MapColor | color: Color {
  outside      | Color { red: 255, green: 255, blue: 255 }
  at_minimum   | Color { red: 200, green: 30, blue: 30 }
  thin         | Color { red: 255, green: 176, blue: 0 }
  sunken       | Color { red: 176, green: 180, blue: 186 }
  plain        | Color { red: 204, green: 207, blue: 212 }
  raised       | Color { red: 228, green: 230, blue: 233 }
}

fn map_color_of(thickness: u16, minimum: u16, thin: u16, base: u16) -> MapColor {
  claim (result is :thin | :at_minimum) == (0 < thickness < thin)

  if thickness == 0 {
    :outside
  } else if thickness < thin {
    if thickness <= minimum { :at_minimum } else { :thin }
  } else if thickness < base {
    :sunken
  } else if thickness == base {
    :plain
  } else {
    :raised
  }
}

fn thin_map(sole: Sole, job: Job) -> List<u8> {
  color_indexes = List.filled_by(Int(job.thickest()) + 1, thickness => {
    u8(Int(map_color_of(u16(thickness), job.minimum, job.thin, job.base)))
  })

  palette = MapColor.all.map(entry => entry.color)
  png.encode(sole.grid, job.pixel, :indexed(palette), (y, edit row) => {
    for x, thickness in sole.rows[y] { row[x] = color_indexes[thickness] }
  })
}
