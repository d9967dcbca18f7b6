// Lemmas about gaps. Most are by induction on the rows, in the order in which a sweep meets them.
part of walls

spec fn rows_behind(grid: Grid, heading: Heading, y: Int) -> Int {
  max(if heading is :down { y + 2 } else { grid.height + 1 - y }, 0)
}

// A sweep finds nothing until it reaches the face.
proof fn blank_behind(
  face: Region,
  grid: Grid,
  steps: Steps,
  heading: Heading,
  start: Int,
  x: Int,
  y: Int,
) {
  require every span in face.spans { is_ahead(span.y, start, heading) }
  decreases rows_behind(grid, heading, y)
  claim is_ahead(y, start, heading) or swept_gap(face, grid, steps, heading, x, y) == max_gap

  if grid.has(x, y) and not is_ahead(y, start, heading) {
    prove every i in x - 2..=x + 2 {
      swept_gap(face, grid, steps, heading, i, y - heading.dy) == max_gap
    } by {
      blank_behind(face, grid, steps, heading, start, i, y - heading.dy)
    }

    blank_behind(face, grid, steps, heading, start, x - 1, y - 2 * heading.dy)
    blank_behind(face, grid, steps, heading, start, x + 1, y - 2 * heading.dy)
  }
}

// Once it's past the face, it finds nothing after a blank row.
proof fn blank_ahead(
  face: Region,
  grid: Grid,
  steps: Steps,
  heading: Heading,
  limit: Gap,
  blank: Int,
  x: Int,
  y: Int,
) {
  require every span in face.spans { not is_ahead(span.y, blank, heading) }
  require every i in 0..grid.width { swept_gap(face, grid, steps, heading, i, blank) >= limit }
  decreases rows_behind(grid, heading, y)
  claim is_ahead(blank, y, heading) or swept_gap(face, grid, steps, heading, x, y) >= limit

  if grid.has(x, y) and is_ahead(y, blank, heading) {
    prove every i in x - 2..=x + 2 {
      swept_gap(face, grid, steps, heading, i, y - heading.dy) >= limit
    } by {
      blank_ahead(face, grid, steps, heading, limit, blank, i, y - heading.dy)
    }
  }
}

proof fn straight_step(face: Region, grid: Grid, steps: Steps, heading: Heading, x: Int, y: Int) {
  claim if grid.has(x, y + heading.dy) or grid.has(x, y) {
    swept_gap(face, grid, steps, heading, x, y)
      <= swept_gap(face, grid, steps, heading, x, y - heading.dy) + steps.straight
  }
}

proof fn stepped_row_is_gradual(face: Region, grid: Grid, steps: Steps, heading: Heading, y: Int) {
  decreases (rows_behind(grid, heading, y), 0)
  claim every x in 1..grid.width {
    (
      stepped_gap(face, grid, steps, heading, x, y)
        - stepped_gap(face, grid, steps, heading, x - 1, y)
    ).abs() <= steps.straight
  }

  if 0 <= y < grid.height {
    swept_row_is_gradual(face, grid, steps, heading, y - heading.dy)
    swept_row_is_gradual(face, grid, steps, heading, y - 2 * heading.dy)
    straight_step(face, grid, steps, heading, 0, y - heading.dy)
    straight_step(face, grid, steps, heading, grid.width - 1, y - heading.dy)
  }
}

proof fn swept_row_is_gradual(face: Region, grid: Grid, steps: Steps, heading: Heading, y: Int) {
  decreases (rows_behind(grid, heading, y), 1)
  claim every x in 1..grid.width {
    (
      swept_gap(face, grid, steps, heading, x, y) - swept_gap(face, grid, steps, heading, x - 1, y)
    ).abs() <= steps.straight
  }

  stepped_row_is_gradual(face, grid, steps, heading, y)
}

proof fn stays_smaller(row: Row, grid: Grid, span: Span, step: Gap, from: Int, x: Int) {
  require row.is_gradual(grid, step), row.at(from) <= gap_from(span, step, from)
  require 0 <= x <= from < span.start or span.end <= from <= x < grid.width, span.end <= grid.width
  decreases (x - from).abs()
  claim row.at(x) <= gap_from(span, step, x)

  if x != from {
    stays_smaller(row, grid, span, step, from, if x < from { x + 1 } else { x - 1 })
  }
}

pub proof fn is_level_on_face(face: Region, grid: Grid, steps: Steps, x: Int, y: Int) {
  claim if grid.has(x, y) and face.has(x, y) { wall_gap(face, grid, steps, x, y) == 0 }
}

// A wall has its whole height by the end of its reach.
pub proof fn ends_within_reach(
  face: Region,
  grid: Grid,
  steps: Steps,
  height: Int,
  x: Int,
  y: Int,
) {
  require height <= 65_535, is_out_of_reach(face, steps, height, x, y)
  claim wall_gap(face, grid, steps, x, y) >= height

  grows_with_distance(face, grid, steps, :down, height << fraction_bits, x, y)
  grows_with_distance(face, grid, steps, :up, height << fraction_bits, x, y)
}

spec fn is_beyond(face: Region, step: Gap, least: Int, x: Int, y: Int) -> Bool {
  every span in face.spans { span.distance_to(x, y) * step >= least }
}

pub proof fn ends_in_rect(face: Region, frame: Rect, grid: Grid, steps: Steps, height: u16) {
  require face.is_framed_by(frame), steps.straight > 0
  claim every x: Int, y: Int {
    if not reach(frame, steps, height).has(x, y) { wall_gap(face, grid, steps, x, y) >= height }
  } by {
    ends_within_reach(face, grid, steps, height, x, y)
  }
}

proof fn grows_with_distance(
  face: Region,
  grid: Grid,
  steps: Steps,
  heading: Heading,
  least: Int,
  x: Int,
  y: Int,
) {
  require least <= max_gap, is_beyond(face, steps.straight, least, x, y)
  decreases rows_behind(grid, heading, y)
  claim swept_gap(face, grid, steps, heading, x, y) >= least

  if grid.has(x, y) {
    (previous, earlier) = (y - heading.dy, y - 2 * heading.dy)
    prove every i in x - 1..=x + 1 {
      swept_gap(face, grid, steps, heading, i, previous) >= least - steps.straight
    } by {
      grows_with_distance(face, grid, steps, heading, least - steps.straight, i, previous)
    }

    prove every i in x - 2..=x + 2 {
      every j in min(previous, earlier)..=max(previous, earlier) {
        swept_gap(face, grid, steps, heading, i, j) >= least - 2 * steps.straight
      }
    } by {
      grows_with_distance(face, grid, steps, heading, least - 2 * steps.straight, i, j)
    }
  }
}

pub proof fn keeps_its_slope(
  face: Region,
  grid: Grid,
  steps: Steps,
  x: Int,
  y: Int,
  next_x: Int,
  next_y: Int,
) {
  claim if grid.has_neighbors(x, y, next_x, next_y) {
    (wall_gap(face, grid, steps, x, y) - wall_gap(face, grid, steps, next_x, next_y)).abs()
      <= steps.climb()
  }

  if grid.has_neighbors(x, y, next_x, next_y) {
    if next_y == y {
      swept_row_is_gradual(face, grid, steps, :down, y)
      swept_row_is_gradual(face, grid, steps, :up, y)
    } else {
      // Each sweep steps one way between the two rows, and `step_back` covers the other way.
      straight_step(face, grid, steps, :down, x, next_y)
      straight_step(face, grid, steps, :up, x, y)  // the same step, for the sweep up
      step_back(face, grid, steps, :down, :up, x, y)
      step_back(face, grid, steps, :up, :down, x, next_y)
    }
  }
}

// A step against a sweep's heading costs no more than any other, in that sweep or the opposite one.
proof fn step_back(
  face: Region,
  grid: Grid,
  steps: Steps,
  heading: Heading,
  opposite: Heading,
  x: Int,
  y: Int,
) {
  require heading != opposite, grid.has(x, y), grid.has(x, y + heading.dy)
  claim min(
    swept_gap(face, grid, steps, heading, x, y),
    swept_gap(face, grid, steps, opposite, x, y),
  ) <= swept_gap(face, grid, steps, heading, x, y + heading.dy) + steps.straight

  swept_row_is_gradual(face, grid, steps, heading, y)
  straight_step(face, grid, steps, opposite, x, y)
  straight_step(face, grid, steps, heading, x - 1, y)
  straight_step(face, grid, steps, heading, x + 1, y)
}

// A path costs the same both ways. So if a wall around the ground would have this height all over
// the face, the face's wall has it all over the ground.
pub proof fn is_as_far_back(
  face: Region,
  ground: Region,
  grid: Grid,
  steps: Steps,
  height: Int,
  x: Int,
  y: Int,
) {
  require 0 <= height <= 65_535, ground.has(x, y)
  require every i: Int, j: Int {
    not face.has(i, j) or (grid.has(i, j) and wall_gap(ground, grid, steps, i, j) >= height)
  }

  claim wall_gap(face, grid, steps, x, y) >= height

  gaps_add_up(face, ground, grid, steps, :down, :up, height << fraction_bits, x, y)
  gaps_add_up(face, ground, grid, steps, :up, :down, height << fraction_bits, x, y)
}

// A path from the face to the pixel, and one from the ground to it the other way, join the two.
proof fn gaps_add_up(
  face: Region,
  ground: Region,
  grid: Grid,
  steps: Steps,
  heading: Heading,
  opposite: Heading,
  least: Int,
  x: Int,
  y: Int,
) {
  require heading != opposite, least <= max_gap
  require every i: Int, j: Int {
    not face.has(i, j)
      or (grid.has(i, j) and swept_gap(ground, grid, steps, opposite, i, j) >= least)
  }

  decreases rows_behind(grid, heading, y)
  claim swept_gap(face, grid, steps, heading, x, y) + swept_gap(ground, grid, steps, opposite, x, y)
    >= least

  if grid.has(x, y) {
    rest = swept_gap(ground, grid, steps, opposite, x, y)
    prove every span in face.spans {
      if span.y == y { gap_from(span, steps.straight, x) + rest >= least }
    } by {
      nearest = x.clamp(span.start, span.end - 1)
      steps_along_row(ground, grid, steps, opposite, x, nearest, y)
    }

    (previous, earlier) = (y - heading.dy, y - 2 * heading.dy)
    prove every i in x - 2..=x + 2 {
      swept_gap(face, grid, steps, heading, i, previous)
          + swept_gap(ground, grid, steps, opposite, i, previous)
        >= least
    } by {
      gaps_add_up(face, ground, grid, steps, heading, opposite, least, i, previous)
    }

    gaps_add_up(face, ground, grid, steps, heading, opposite, least, x - 1, earlier)
    gaps_add_up(face, ground, grid, steps, heading, opposite, least, x + 1, earlier)
    steps_onward(ground, grid, steps, opposite, x, y)
  }
}

// A sweep takes each kind of step from a pixel to the rows ahead of it.
proof fn steps_onward(face: Region, grid: Grid, steps: Steps, heading: Heading, x: Int, y: Int) {
  claim every dx in -2..=2 {
    cost = if dx == 0 {
      steps.straight
    } else if dx.abs() == 1 {
      steps.diagonal
    } else {
      steps.knight
    }

    if grid.has(x + dx, y + heading.dy) {
      swept_gap(face, grid, steps, heading, x + dx, y + heading.dy)
        <= swept_gap(face, grid, steps, heading, x, y) + cost
    }
  }

  claim every dx in -1..=1 {
    if dx != 0 and grid.has(x + dx, y + 2 * heading.dy) {
      swept_gap(face, grid, steps, heading, x + dx, y + 2 * heading.dy)
        <= swept_gap(face, grid, steps, heading, x, y) + steps.knight
    }
  }
}

proof fn steps_along_row(
  face: Region,
  grid: Grid,
  steps: Steps,
  heading: Heading,
  from: Int,
  x: Int,
  y: Int,
) {
  require grid.has(from, y), grid.has(x, y)
  decreases (x - from).abs()
  claim swept_gap(face, grid, steps, heading, x, y)
    <= swept_gap(face, grid, steps, heading, from, y) + (x - from).abs() * steps.straight

  if x != from {
    swept_row_is_gradual(face, grid, steps, heading, y)
    steps_along_row(face, grid, steps, heading, from, if x < from { x + 1 } else { x - 1 }, y)
  }
}
