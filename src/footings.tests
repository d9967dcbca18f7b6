// Holds a lug that's on another shape to the figures as they were drawn, in any size.
import math { tau }
import random { Rng }
import ./designs { pick }
import ./figures { Point }
import ./parser
import ./plans { Plan }

// A figure that's well inside a sole of 100 by 100, and a smaller one that touches its edge from
// within. `outward` leads straight away from that edge.
data Nest { outer: Text, inner: Text, outward: Point }

fn random_nest(edit rng: Rng) -> Nest {
  along = Point { x: 1.0, y: 0.0 }.turned(tau * rng.float())
  outward = Point { x: -along.y, y: along.x }
  middle = Point { x: 48.0 + 4.0 * rng.float(), y: 48.0 + 4.0 * rng.float() }
  (from, to) = (middle.minus(along.times(25.0)), middle.plus(along.times(25.0)))
  wide = pick(edit rng, [0.05, 0.7, 2.0, 5.0, 20.0]) * (0.5 + rng.float())
  apex = between(from, to, rng.float()).minus(outward.times(wide))
  (start, end) = (between(from, to, rng.float()), between(from, to, rng.float()))
  share = 0.02 + 0.98 * rng.float()
  aside = outward.times(wide * (1.0 - share) / 2.0)
  triangle = "polygon {listed([from, to, apex])}"
  (outer, inner) = match rng.below(4) {
    0 => (triangle, "polygon {listed([from, start, between(from, apex, share)])}")
    1 => (triangle, "polygon {listed([start, end, between(start, apex, share)])}")
    2 => (
      "line {wide} {listed([from, to])}",
      "line {wide * share} {listed([start.plus(aside), end.plus(aside)])}",
    )
    else => (
      "circle {wide} at {listed([middle])}",
      "circle {wide * share} at {listed([middle.plus(aside)])}",
    )
  }

  Nest { outer, inner, outward }
}

fn between(from: Point, to: Point, share: F64) -> Point { from.plus(to.minus(from).times(share)) }

fn listed(points: [Point]) -> Text { points.map(point => "{point.x},{point.y}").join(" ") }

// Any lug that's trimmed is too small.
fn plan_of(length: F64, width: F64, shapes: Str) -> Plan {
  job = parser.parse("""
    pixel 1 base 5 minimum 2 thin 3 smallest-lug 99999
    outline slope 1 0,0 100,0 100,100 0,100 size 9 length {length} width {width}
    {shapes}
    """)

  Plan(job, job.sizes[0])
}

fn expect_kept_whole(seed: u64) {
  var rng = random.new(seed)
  nest = random_nest(edit rng)
  pad = "{pick(edit rng, ["raised", "sunken"])} pad depth 1 slope 1 {nest.outer}"
  for _ in 0..10 {
    (length, width) = (60.0 + 300.0 * rng.float(), 60.0 + 300.0 * rng.float())
    alone = plan_of(length, width, "raised cap depth 1 slope 1 {nest.inner}").layers[0].face
    plan = plan_of(length, width, """
      {pad}
      raised cap depth 1 on pad slope 1 {nest.inner}
      raised tip depth 1 on cap slope 1 {nest.inner}
      """)

    expect plan.removed == [] and plan.layers[1].face == alone and plan.layers[2].face == alone
  }
}

test "a lug that lies within the shapes under it is kept whole in any size" (seed: u64) {
  expect_kept_whole(seed)
}

test "500 fixed lugs that lie within the shapes under them are kept whole" {
  expect_kept_whole(u64(each(0..500)))
}

test "a lug is kept whole on a point that ends just two pixels short" {
  expect_kept_whole(each(6750, 23_311, 27_193))
}

// The cap's edge covers the centers of a row of pixels that's just off the pad.
const fringed = """
  raised pad depth 1 slope 1 polygon 10,10 30,10 30,20.45 10,20.45
  GROOVE
  raised cap depth 1 on pad slope 1 polygon 15,15 25,15 25,20.55 15,20.55
  """

test "a groove that's only beside the face takes nothing from a lug that's flush with it" {
  groove = "sunken beside depth 1 slope 1 polygon 0,20.45 40,20.45 40,25 0,25"
  plan = plan_of(100.0, 100.0, fringed.replace("GROOVE", groove))
  expect plan.removed == [] and plan.layers[2].face.area() == 60
}

test "a groove that cuts the face leaves no speck of a flush lug's edge standing in it" {
  groove = "sunken across depth 1 slope 1 line 2 20,0 20,40"
  plan = plan_of(100.0, 100.0, fringed.replace("GROOVE", groove))
  expect plan.removed.size == 2
  expect plan.removed.all(lug => lug.removal is :too_small(piece) and piece.area() == 24)
}

test "a lug is judged on a design that's drawn as wide as a number can be" {
  job = parser.parse("""
    pixel 1 base 5 minimum 2 thin 3 smallest-lug 99
    outline slope 1 0,0 1.6e308,0 1.6e308,9 0,9 size 9 length 9 width 0.1
    raised pad depth 1 slope 1 polygon 0,2 1.6e308,2 1.6e308,6.45 0,6.45
    raised cap depth 1 on pad slope 1 polygon 0,3 1.6e308,3 1.6e308,6.55 0,6.55
    """)

  expect Plan(job, job.sizes[0]).removed == []
}

fn expect_trimmed(seed: u64) {
  var rng = random.new(seed)
  nest = random_nest(edit rng)
  side = 60.0 + 300.0 * rng.float()
  four_pixels = listed([nest.outward.times(4.0 * 100.0 / side)])
  plan = plan_of(side, side, """
    {pick(edit rng, ["raised", "sunken"])} pad depth 1 slope 1 {nest.outer}
    raised cap depth 1 on pad slope 1 {nest.inner} repeat 2 by {four_pixels}
    """)

  expect not plan.removed.is_empty() and plan.removed.all(lug => lug.name == "cap[2]")
}

test "a lug that overhangs by four pixels is trimmed" (seed: u64) { expect_trimmed(seed) }

test "2,000 fixed lugs that overhang by four pixels are trimmed" {
  expect_trimmed(u64(each(0..2000)))
}

test "a speck that's four pixels off the speck that it's on, at a slant, is trimmed" {
  shapes = """
    raised pad depth 1 slope 1 circle 0.01 at 50.05,50.05
    raised cap depth 1 on pad slope 1 circle 0.01 at 52.95,52.95
    """

  expect plan_of(100.0, 100.0, shapes).removed.size == 1
}
