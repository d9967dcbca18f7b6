fn points(pairs: [(i8, i8)]) -> List<Point> {
  pairs.map(((x, y)) => Point { x: F64(x), y: F64(y) })
}

// It's positive for a loop that runs counterclockwise.
fn signed_area(ring: [Point]) -> F64 {
  var twice = 0.0
  for i, a in ring {
    b = ring[(i + 1) % ring.size]
    twice += a.x * b.y - b.x * a.y
  }

  twice / 2.0
}

test "a circle stays within the tolerance" {
  radius = each(0.01, 1.0, 300.0)
  ring = Figure.circle(2.0 * radius, Point { x: 0.0, y: 0.0 }).loops(0.005)[0]
  for i, corner in ring {
    expect (corner.length() - radius).abs() < 1e-9
    expect corner.plus(ring[(i + 1) % ring.size]).length() / 2.0 >= radius - 0.005
  }
}

test "a smooth course passes through each of its points, even repeated ones" (
  first: (i8, i8),
  rest: List<(i8, i8)>,
  is_closed: Bool,
) {
  course = Course { points: points([first]) + points(rest), is_smooth: true }
  flat = course.flattened(is_closed, 0.5)
  for point in course.points { expect flat.has(point) }
  expect flat.all(point => point.length() < 400.0)
}

test "a smooth loop through a square's corners is nearly its circle" {
  course = Course { points: points([(10, 0), (0, 10), (-10, 0), (0, -10)]), is_smooth: true }
  expect course.flattened(true, 0.01).all(point => 9.5 < point.length() <= 10.0)
}

test "no part of a wide line runs clockwise" (pairs: List<(i8, i8)>) {
  for ring in wide_line(points(pairs), 2.0, 0.1) { expect signed_area(ring) > -1e-9 }
}

test "a wide line's bar is as wide as it was asked to be" {
  expect (signed_area(wide_line(points([(0, 0), (3, 4)]), 2.0, 0.1)[2]) - 10.0).abs() < 1e-9
}
