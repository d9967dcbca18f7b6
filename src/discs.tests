import ./plain { Pixel }
import ./region { Grid }
import ./sketches { Patch, covers, region_of, region_where, sketch }

test "a disc fits on its own picture, and not if any pixel of that is missing" {
  picture = each(
    "#",
    "## ##",
    "### ### ###",
    ".##. #### #### .##.",
    ".###. ##### ##### ##### .###.",
    ".####. ###### ###### ###### ###### .####.",
    "..###.. .#####. ####### ####### ####### .#####. ..###..",
  )

  width = picture.words().count()
  expect fits(sketch(picture), width) and not fits(sketch(picture), width + 1)
  for at, pixel in picture.bytes {
    if pixel == '#' {
      expect not fits(sketch("{picture[..at]}.{picture[at + 1..]}"), width)
    }
  }
}

test "a strip that's as wide as the disc just passes, upright or lying down" {
  width = each(1, 2, 3, 4, 25, 100)
  grid = Grid { width: 120, height: 120 }
  for strip in [region_where(grid, (x, _) => x < width), region_where(grid, (_, y) => y < width)] {
    expect fits(strip, width) and not fits(strip, width + 1)
  }
}

test "a slanting strip is measured across, and not along its rows" {
  // Its rows are 28 long, so it's just under 20 across.
  strip = region_where(Grid { width: 120, height: 90 }, (x, y) => 0 <= x - y < 28)
  expect fits(strip, 19) and not fits(strip, 21)
}

test "a disc may fill the largest image, and the widest fits on nothing" {
  square = Region.of(List.filled_by(40_000, y => Span { y, start: 0, end: 40_000 }))
  expect fits(square, 40_000) and not fits(square, 40_001) and not fits(square, 65_535)
  expect not fits(Region.empty(), 1)
}

test "a disc fits just where the plain version finds room for it" (
  patches: List<Patch>,
  holes: List<(u8, u8)>,
) {
  whole = region_of(patches)
  pixels: List<Pixel> = plain.pixels_where(((x, y)) => {
    covers(whole, x, y)
      and not holes.first_items(6).any(hole => (hole.0 % 12, hole.1 % 12) == (x, y))
  })

  region = Region.of(pixels.map(((x, y)) => Span { y, start: x, end: x + 1 }))
  for width in 1..=13 { expect fits(region, width) == plain.has_width(pixels, width) }
}
