// A face that's set back from its clear ground has walls that end before it.
part of plans

proof fn walls_end_in_time(layer: Layer, shape: Shape, grid: Grid) {
  require layer.level == shape.level
  require layer.room.has_all(layer.face_on(:right)), layer.room.has_all(layer.face_on(:left))
  require every x: Int, y: Int {
    not layer.room.has(x, y)
      or (grid.has(x, y)
        and layer.ground.has_room(grid, layer.steps, (Int(shape.level) - shape.from).abs(), x, y))
  }

  claim leaves_ground_clear(layer, shape, grid)

  depth = (Int(shape.level) - shape.from).abs()
  prove every x: Int, y: Int, foot: Foot {
    if layer.ground.clear.has(x, y) {
      wall_gap(layer.face_on(foot), grid, layer.steps, x, y) >= depth
    }
  } by {
    walls.is_as_far_back(layer.face_on(foot), layer.ground.clear, grid, layer.steps, depth, x, y)
  }
}
