test "the map's zones change at the exact thicknesses" {
  thicknesses: List<u16> = [0, 20, 21, 29, 30, 49, 50, 51]
  expect thicknesses.map(thickness => zone_of(thickness, 20, 30, 50))
    == [:outside, :at_minimum, :thin, :thin, :sunken, :sunken, :plain, :raised]
}
