// Holds the faces in a finished sole to the figures that were asked for, however narrow they are.
import random
import ./designs { pick }
import ./figures { Course }
import ./parser
import ./plain { Pixel, connected, distance, winding }
import ./plans
import ./soles

// One figure, well inside a sole that's 40 by 30 before it's stretched. `path` is a polygon's edge,
// or what a round pen follows to draw a line or a circle.
data Sample { source: Text, stretch: Point, path: List<Point>, pen: F64, is_polygon: Bool }

fn Sample.new(seed: u64) -> Sample {
  var rng = random.new(seed)
  narrow = pick(edit rng, [0.001, 0.05, 0.3, 0.6, 0.9, 1.0, 1.2, 3.0])
  (width, length) = (pick(edit rng, [34, 40, 40, 54]), pick(edit rng, [26, 30, 30, 40]))

  // With few places to choose from, edges often run right through the pixels' centers.
  places = pick(edit rng, [2, 1000])
  points = List.filled_by(rng.between(2, 4), _ => Point {
    x: F64(rng.between(12 * places, 28 * places)) / F64(places),
    y: F64(rng.between(9 * places, 21 * places)) / F64(places),
  })

  kind = pick(edit rng, ["circle", "line", "polygon", "polygon"])
  is_polygon = kind == "polygon"
  shift = Point { x: narrow, y: 0.0 }.turned(7.0 * rng.float())
  way_back = points.reversed().map(point => point.plus(shift))
  course = Course {
    points: if is_polygon and (points.size == 2 or rng.chance(0.5)) {
      points + way_back
    } else if kind == "circle" {
      [points[0], points[0]]
    } else {
      points
    },
    is_smooth: rng.chance(0.3),
  }

  words = course.points.map(point => "{point.x},{point.y}")
  course_text = "{if course.is_smooth { "smooth " } else { "" }}{words.join(" ")}"
  figure = match kind {
    "circle" => "circle {narrow} at {words[0]}"
    "line" => "line {narrow} {course_text}"
    else => "polygon {course_text}"
  }

  source = """
    pixel 1 base 5 minimum 2 thin 3 smallest-lug 0
    outline slope 1 0,0 40,0 40,30 0,30 size 9 length {length} width {width}
    {pick(edit rng, ["raised", "sunken"])} sample depth 1 slope 1 {figure}
    """

  var path = course.flattened(is_polygon, 0.01)
  if is_polygon { path.push(path[0]) }
  stretch = Point { x: F64(width) / 40.0, y: F64(length) / 30.0 }
  Sample { source, stretch, path, pen: if is_polygon { 0.0 } else { narrow }, is_polygon }
}

// Returns how far a point of the design is outside the figure, which is negative inside it.
fn Sample.clearance(self, at: Point) -> F64 {
  var nearest = F64.infinity()
  for i in 1..@path.size { nearest = min(nearest, distance(at, @path[i - 1], @path[i])) }
  if @is_polygon and winding(@path, at) != 0 { -nearest } else { nearest - @pen / 2.0 }
}

fn expect_whole(sample: Sample) {
  job = parser.parse(sample.source)
  rows = soles.draw_pair(job, plans.Plan(job, job.sizes[0])).right.rows
  pixel = 1.0 / min(sample.stretch.x, sample.stretch.y)
  var face = List<Pixel>(), centers = List<Point>()
  for y, row in rows {
    for x, thickness in row {
      center = Point {
        x: (F64(x) - 0.5) / sample.stretch.x,
        y: (F64(rows.size - y) - 1.5) / sample.stretch.y,
      }

      // Curves are followed to a tenth of a pixel, and so is the pen's round edge.
      if thickness == job.shapes[0].level {
        expect sample.clearance(center) < 0.75 * pixel
        face.push((x, y))
        centers.push(center)
      } else {
        expect sample.clearance(center) > -0.22 * pixel
      }
    }
  }

  // A sharp tip may end a little short, as long as nothing breaks off.
  expect connected(face).size == 1
  for i in 1..sample.path.size {
    (from, to) = (sample.path[i - 1], sample.path[i])
    for sixteenths in 0..=16 {
      on_path = from.plus(to.minus(from).times(F64(sixteenths) / 16.0))
      expect centers.any(center => distance(center, on_path, on_path) < 3.0 * pixel)
    }
  }
}

test "any figure comes out in one piece, from end to end, and no larger than it has to be" (
  seed: u64,
) {
  expect_whole(Sample(seed))
}

test "300 fixed figures come out in one piece, from end to end, and no larger than need be" {
  expect_whole(Sample(u64(each(0..300))))
}
