test "the thin map's colors change at the exact thicknesses" {
  thicknesses: List<u16> = [0, 20, 21, 29, 30, 49, 50, 51]
  expect thicknesses.map(thickness => map_color_of(thickness, 20, 30, 50))
    == [:outside, :at_minimum, :thin, :thin, :sunken, :sunken, :plain, :raised]
}

test "a wall that faces the light is lighter than one that doesn't, and a top than a floor" {
  ridge: List<u16> = [0, 0, 50, 50, 50, 70, 90, 90, 90, 70, 50, 50]
  var row = List.filled(10, u8(0))
  paint_relief(ridge, ridge, ridge, Shading { run: 40.0, low: 20.0, range: 70.0 }, edit row)
  [outside, _, floor, _, lit, _, top, _, shaded, _] = row else panic("it has ten pixels")
  expect outside == background and shaded < floor < lit and floor < top < background
}
