// Lemmas about one pixel of a sole, by induction on its layers.
part of soles

proof fn same_when_clear(
  layers: [Layer],
  grid: Grid,
  base: u16,
  minimum: u16,
  top: Int,
  x: Int,
  y: Int,
) {
  require minimum <= base <= top <= 65_535, every layer in layers { minimum <= layer.level <= top }
  claim minimum <= drawn(layers, grid, base, :right, x, y) <= top
  claim if is_clear_of_lettering(layers, minimum, top, x, y) {
    drawn(layers, grid, base, :left, x, y) == drawn(layers, grid, base, :right, x, y)
  }

  if layers.last() is some(last) {
    same_when_clear(layers[..layers.size - 1], grid, base, minimum, top, x, y)
    if last.left_face is some(left_face) and is_clear_of_lettering(layers, minimum, top, x, y) {
      height = if last.direction is :raised { last.level - minimum } else { top - last.level }
      walls.ends_within_reach(last.face, grid, last.steps, height, x, y)
      walls.ends_within_reach(left_face, grid, last.steps, height, x, y)
    }
  }
}
