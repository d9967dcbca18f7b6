// The pictures that are made of each sole.
import ./jobs { Job }
import ./png
import ./soles { Sole }

// Each case's name ends its file's name.
pub type Picture = height

pub fn Picture.png(self, sole: Sole, job: Job) -> List<u8> {
  match self {
    :height => png.encode(sole.grid, job.pixel, :gray16, (y, edit row) => {
      paint_heights(sole.rows[y], edit row)
    })
  }
}

simd fn paint_heights(thicknesses: [u16], edit row: [u8]) {
  require row.size == 2 * thicknesses.size

  for x, thickness in thicknesses { row.store_be16(2 * x, thickness) }
}
