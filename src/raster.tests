import ./sketches { region_where, sketch, small_grid }

fn corners(points: [(Int, Int)]) -> List<Vertex> {
  points.map(((x, y)) => Vertex { x: x * subpixels, y: y * subpixels })
}

test "two triangles that share an edge split its pixels between them" {
  expect fill([corners([(0, 0), (3, 0), (0, 3)])], small_grid) == sketch("##. #.. ...")
  expect fill([corners([(3, 3), (3, 0), (0, 3)])], small_grid) == sketch("..# .## ###")
}

test "loops that overlap are filled as one" {
  loops = [corners([(0, 0), (2, 0), (2, 2), (0, 2)]), corners([(1, 1), (3, 1), (3, 3), (1, 3)])]
  expect fill(loops, small_grid) == sketch("##. ### .##")
}

test "the farthest vertices don't overflow" {
  far = max_coordinate
  triangle = [Vertex { x: -far, y: -far }, Vertex { x: far, y: far }, Vertex { x: far, y: -far }]
  expect fill([copy triangle[..]], Grid { width: 3, height: 3 }) == sketch("### .## ..#")
  expect fill_unbroken([copy triangle[..]], Grid { width: 3, height: 3 }) == sketch("### .## ..#")
}

// Quarters of a pixel, on and around the grid, so that edges often pass through pixels' centers.
type Quarters = Int where -8 <= it <= 56

// Counts the edges that cross the line leftward from one pixel's center.
fn plain_winding(vertices: [Vertex], x: Int, y: Int) -> Int {
  center_x = x * 256 + 128
  center_y = y * 256 + 128
  var winding = 0
  for i, a in vertices {
    b = vertices[(i + 1) % vertices.size]
    side = (b.y - a.y) * (center_x - a.x) - (b.x - a.x) * (center_y - a.y)
    if a.y <= center_y < b.y and side >= 0 { winding += 1 }
    if b.y <= center_y < a.y and side <= 0 { winding -= 1 }
  }

  winding
}

test "filling matches a test of each pixel" (points: List<List<(Quarters, Quarters)>>) {
  loops = points.map(ring => ring.map(((x, y)) => Vertex { x: x * 64, y: y * 64 }))
  expected = region_where(small_grid, (x, y) => loops.sum(ring => plain_winding(ring, x, y)) != 0)
  expect fill(loops, small_grid) == expected
}

test "a square gains no pixel by being unbroken, however it's turned" (x: Quarters, y: Quarters) {
  (dx, dy) = (each(8, 13, 21), each(0..=21))
  ring = [(x, y), (x + dx, y + dy), (x + dx - dy, y + dy + dx), (x - dy, y + dx)]
  loops: List<List<Vertex>> = [ring.map(((i, j)) => Vertex { x: (i + 32) * 64, y: (j + 32) * 64 })]
  grid = Grid { width: 40, height: 40 }
  expect fill_unbroken(loops, grid) == fill(loops, grid)
}
