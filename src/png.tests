import ./decoding { png_pixels }

fn noise(x: Int, y: Int) -> u8 { u8((x / 5 * 37 + y / 3 * y) % 256) }

fn paint_noise(y: Int, edit row: [u8]) {
  for x in 0..row.size { row[x] = noise(x, y) }
}

test "pixels read back the same, across the edges of bands" {
  height = each(1, 63, 64, 65, 130)
  grid = Grid { width: 9, height }
  expect png_pixels(encode(grid, 100, :gray8, paint_noise))
    == List.filled_by(height, y => List.filled_by(9, x => Int(noise(x, y))))
  expect png_pixels(encode(grid, 100, :gray16, paint_noise)) == List.filled_by(height, y => {
    List.filled_by(9, x => Int(noise(2 * x, y)) * 256 + noise(2 * x + 1, y))
  })
}

test "a file has its size, its palette and its scale" {
  palette = Format.indexed([Color { red: 1, green: 2, blue: 3 }])
  file = encode(Grid { width: 2, height: 3 }, 50, palette, (_, edit row) => row.fill(0))
  expect file[12..29] == concat(["IHDR", [0, 0, 0, 2, 0, 0, 0, 3, 8, 3, 0, 0, 0]])
  expect file.contains(concat(["PLTE", [1, 2, 3]]))
  expect file.contains(concat(["pHYs", [0, 0, 0x4e, 0x20, 0, 0, 0x4e, 0x20, 1]]))
}
