// Lemmas about one pixel of a sole, by induction on its layers.
part of soles

proof fn same_when_clear(
  layers: [Layer],
  grid: Grid,
  base: u16,
  minimum: u16,
  highest_level: Int,
  x: Int,
  y: Int,
) {
  require minimum <= base <= highest_level <= 65_535,
    every layer in layers { minimum <= layer.level <= highest_level }
  claim minimum <= drawn(layers, grid, base, :right, x, y) <= highest_level
  claim if is_clear_of_lettering(layers, minimum, highest_level, x, y) {
    drawn(layers, grid, base, :left, x, y) == drawn(layers, grid, base, :right, x, y)
  }

  if layers.last() is some(last) {
    same_when_clear(layers[..layers.size - 1], grid, base, minimum, highest_level, x, y)
    if last.is_lettering() and is_clear_of_lettering(layers, minimum, highest_level, x, y) {
      height = if last.direction is :raised {
        last.level - minimum
      } else {
        highest_level - last.level
      }

      walls.ends_within_reach(last.face_on(:right), grid, last.steps, height, x, y)
      walls.ends_within_reach(last.face_on(:left), grid, last.steps, height, x, y)
    }
  }
}

proof fn drawn_sole_has_no_stray_rubber(sole: Sole, job: Job, plan: Plan, foot: Foot) {
  require is_drawn(sole, job, plan, foot), plan.edge.direction is :sunken
  claim has_no_stray_rubber(sole, job, plan, foot)

  prove every x: Int, y: Int {
    if is_clear_of_raised(plan.layers, job.minimum, foot, x, y) {
      drawn(plan.layers, plan.grid, job.base, foot, x, y) <= job.base
    }
  } by {
    plain_when_clear(plan.layers, plan.grid, job.base, job.minimum, foot, x, y)
  }
}

proof fn plain_when_clear(
  layers: [Layer],
  grid: Grid,
  base: u16,
  minimum: u16,
  foot: Foot,
  x: Int,
  y: Int,
) {
  require minimum <= base
  claim if is_clear_of_raised(layers, minimum, foot, x, y) {
    drawn(layers, grid, base, foot, x, y) <= base
  }

  if layers.last() is some(last) and is_clear_of_raised(layers, minimum, foot, x, y) {
    plain_when_clear(layers[..layers.size - 1], grid, base, minimum, foot, x, y)
    if last.direction is :raised {
      walls.ends_within_reach(last.face_on(foot), grid, last.steps, last.level - minimum, x, y)
    }
  }
}

proof fn drawn_sole_is_gentle(sole: Sole, job: Job, plan: Plan, foot: Foot, climb: Int) {
  require is_drawn(sole, job, plan, foot), plan.edge.steps.climb() <= climb
  require every layer in plan.layers { layer.steps.climb() <= climb }
  claim is_gentle(sole, foot, climb)

  prove every x: Int, y: Int, next_x: Int, next_y: Int {
    if plan.grid.has_neighbors(x, y, next_x, next_y)
        and sole.at(foot, x, y) > 0
        and sole.at(foot, next_x, next_y) > 0 {
      (sole.at(foot, x, y) - sole.at(foot, next_x, next_y)).abs() <= climb
    }
  } by {
    layers_are_gentle(plan.layers, plan.grid, job.base, foot, climb, x, y, next_x, next_y)
    walls.keeps_its_slope(plan.edge.face_on(foot), plan.grid, plan.edge.steps, x, y, next_x, next_y)
  }
}

proof fn layers_are_gentle(
  layers: [Layer],
  grid: Grid,
  base: u16,
  foot: Foot,
  climb: Int,
  x: Int,
  y: Int,
  next_x: Int,
  next_y: Int,
) {
  require grid.has_neighbors(x, y, next_x, next_y), climb >= 0
  require every layer in layers { layer.steps.climb() <= climb }
  claim (
    drawn(layers, grid, base, foot, x, y) - drawn(layers, grid, base, foot, next_x, next_y)
  ).abs() <= climb

  if layers.last() is some(last) {
    layers_are_gentle(layers[..layers.size - 1], grid, base, foot, climb, x, y, next_x, next_y)
    walls.keeps_its_slope(last.face_on(foot), grid, last.steps, x, y, next_x, next_y)
  }
}
