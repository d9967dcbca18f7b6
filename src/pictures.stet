// The pictures that are made of each sole.
import ./jobs { Job }
import ./png { Color }
import ./soles { Sole }

// Each case's name ends its file's name.
pub type Picture = height | thin

pub fn Picture.png(self, sole: Sole, job: Job) -> List<u8> {
  match self {
    :height => png.encode(sole.grid, job.pixel, :gray16, (y, edit row) => {
      paint_heights(sole.rows[y], edit row)
    })
    :thin => png.encode(
      sole.grid,
      job.pixel,
      :indexed(Zone.all.map(zone => zone.color)),
      (y, edit row) => {
        paint_zones(sole.rows[y], job.minimum, job.thin, job.base, edit row)
      },
    )
  }
}

simd fn paint_heights(thicknesses: [u16], edit row: [u8]) {
  require row.size == 2 * thicknesses.size

  for x, thickness in thicknesses { row.store_be16(2 * x, thickness) }
}

// The colors of the map of thin spots. The grays are there to show where in the pattern a spot is.
table Zone   | color: Color {
  outside    | Color { red: 255, green: 255, blue: 255 }
  at_minimum | Color { red: 200, green: 30, blue: 30 }
  thin       | Color { red: 255, green: 176, blue: 0 }
  sunken     | Color { red: 176, green: 180, blue: 186 }
  plain      | Color { red: 204, green: 207, blue: 212 }
  raised     | Color { red: 228, green: 230, blue: 233 }
}

inline fn zone_of(thickness: u16, minimum: u16, thin: u16, base: u16) -> Zone {
  if thickness == 0 {
    :outside
  } else if thickness < thin {
    if thickness <= minimum { :at_minimum } else { :thin }
  } else if thickness < base {
    :sunken
  } else if thickness == base {
    :plain
  } else {
    :raised
  }
}

simd fn paint_zones(thicknesses: [u16], minimum: u16, thin: u16, base: u16, edit row: [u8]) {
  require row.size == thicknesses.size

  for x, thickness in thicknesses { row[x] = u8(Int(zone_of(thickness, minimum, thin, base))) }
}
