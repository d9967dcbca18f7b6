// Writes PNG files a row at a time, on all cores.
import crc
import parallel
import ./region { Grid }
import ./zlib

pub data Color { red: u8, green: u8, blue: u8 }

// A row of gray16 has two bytes for each pixel, high byte first. The others have one.
pub type Format = gray16 | gray8 | indexed(palette: List<Color>)

// Each band is compressed by itself, while it's in the cache.
const band_rows = 64

// `paint(y, row)` has to set every byte of row y. The file records the pixel's size for printing.
pub fn encode(
  grid: Grid,
  pixel_micrometers: u16,
  format: Format,
  paint: pure fn(Int, edit [u8]),
) -> List<u8> {
  require pixel_micrometers > 0

  stride = if format is :gray16 { 2 } else { 1 }
  pieces = parallel.filled_by(grid.height.ceil_div(band_rows), band => {
    first = band * band_rows
    count = min(band_rows, grid.height - first)
    zlib.compress(filtered_rows(first, count, grid.width * stride, paint), stride)
  })

  var file: List<u8> = [0x89, 'P', 'N', 'G', '\r', '\n', 0x1a, '\n']
  color_type: u8 = if format is :indexed(_) { 3 } else { 0 }
  layout = [u8(8 * stride), color_type, 0, 0, 0]
  add_chunk(edit file, "IHDR", concat([
    u32(grid.width).be_bytes(),
    u32(grid.height).be_bytes(),
    layout,
  ]))
  if format is :indexed(palette) {
    add_chunk(edit file, "PLTE", palette.flat_map(color => [color.red, color.green, color.blue]))
  }

  per_meter = u32((1_000_000 + Int(pixel_micrometers) / 2) / pixel_micrometers).be_bytes()
  add_chunk(edit file, "pHYs", concat([per_meter, per_meter, [1]]))
  for part in zlib.join(pieces).chunks(1 << 20) { add_chunk(edit file, "IDAT", part) }
  add_chunk(edit file, "IEND", [])
  file
}

const up_filter: u8 = 2

// Returns each row as its difference from the one above, which is zero wherever the sole is flat.
fn filtered_rows(
  first: Int,
  count: Int,
  row_size: Int,
  paint: pure fn(Int, edit [u8]),
) -> List<u8> {
  var filtered = List.filled(count * (row_size + 1), up_filter)
  var above = List.filled(row_size, u8(0)), row = List.filled(row_size, u8(0))
  if first > 0 { paint(first - 1, edit above) }
  for i in 0..count {
    paint(first + i, edit row)
    start = i * (row_size + 1) + 1
    subtract(row, above, edit filtered[start..start + row_size])
    swap(edit row, edit above)
  }

  filtered
}

simd fn subtract(row: [u8], above: [u8], edit difference: [u8]) {
  require above.size == row.size, difference.size == row.size

  for x in 0..row.size { difference[x] = row[x] -% above[x] }
}

fn add_chunk(edit file: List<u8>, kind: Str, contents: [u8]) {
  file.put_be32(u32(contents.size))
  start = file.size
  file.extend(kind)
  file.extend(contents)
  file.put_be32(crc.crc32(0, file[start..]))
}
