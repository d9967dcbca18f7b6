import math { pi }
import ./designs { Design, DesignShape }
import ./figures { Point }
import ./grading
import ./parser
import ./plain { Pixel, in_size, pixels_where, plain_sole }
import ./thickness

// Draws the job's first size.
fn pair_for(source: Str) -> Pair {
  design = parser.parse(source)
  job = thickness.applied(design, design.sizes[0].thickness)
  draw_pair(job, Plan(job, job.sizes[0]))
}

const settings = "base 5 minimum 2 thin 3 smallest-lug 0"

// With walls this steep and pixels this large, each wall is over within one pixel.
const coarse = "pixel 1 {settings} outline slope 1 0,0 6,0 6,4 0,4"

// Shows each pixel's thickness in whole millimeters, without the blank border.
fn Sole.shown(self) -> Text {
  @rows[1..@rows.size - 1]
    .map(row => row[1..row.size - 1].map(thickness => "{thickness / 1000}").join(""))
    .join(" ")
}

test "shapes are drawn in order with the toe at the top, and the left is the mirror" {
  pair = pair_for("""
    {coarse} size 4 length 4
    raised pad depth 3 slope 1 polygon 0,2 4,2 4,4 0,4
    sunken slot depth 9 slope 1 line 1 1.5,-9 1.5,9
    raised stud depth 1 slope 1 circle 1 at 1.5,0.5
    """)

  expect pair.right.shown() == "828855 828855 525555 565555"
  expect pair.left.shown() == "558828 558828 555525 555565"
  expect pair.right.rows[0].all(thickness => thickness == 0)
  expect pair.right.volume(1000) == 130_000_000_000
}

test "a groove whose floor is narrower than a pixel still gets its full depth and its walls" {
  job = "{coarse} size 4 length 4 sunken vee depth 3 slope 25"
  for floor in ["line 0.2 -1,2.2 7,2.2", "polygon -1,2.1 7,2.1 7,2.3 -1,2.3"] {
    expect pair_for("{job} {floor}").right.shown() == "444444 222222 444444 555555"
  }

  // These lie partly in each of two rows.
  for floor in ["line 0.4 -1,2.1 7,2.1", "polygon -1,1.9 7,1.9 7,2.3 -1,2.3"] {
    expect pair_for("{job} {floor}").right.shown() == "444444 222222 222222 444444"
  }
}

test "a round pit that's smaller than a pixel still gets its full depth" {
  pair = pair_for("{coarse} size 4 length 4 sunken pit depth 3 slope 1 circle 0.1 at 2.2,2.2")
  expect pair.right.shown() == "555555 552555 555555 555555"
}

test "a size stretches the pattern, and keeps its depths" {
  pair = pair_for("""
    {coarse} size 8 length 2 width 12
    raised pad depth 3 slope 1 polygon 1,2 3,2 3,4 1,4
    """)

  expect pair.right.shown() == "558888555555 555555555555"
}

test "a repeated shape is drawn at each place, and copies that overlap don't add up" {
  pair = pair_for("""
    {coarse} size 4 length 4
    raised bar depth 3 slope 1 polygon 0,0 2,0 2,1 0,1 repeat 2 by 1,0 repeat 2 by 2,2
    """)

  expect pair.right.shown() == "555555 558885 555555 888555"
}

test "a lug that the outline cuts is set back by its slope, and has the steeper of the two walls" {
  job = """
    pixel 1 {settings} outline slope 44 0,0 9,0 9,9 0,9 size 9 length 9
    raised pad depth 4 slope LEAN polygon -5,-5 6,-5 6,20 -5,20
    """

  expect pair_for(job.replace("LEAN", "60")).right.shown().words().get(4) == "678999876"
  expect pair_for(job.replace("LEAN", "1")).right.shown().words().get(4) == "555999555"
}

test "a lug is judged by the top that the outline's wall leaves, and goes with its own walls" {
  // Five columns of the lug are inside the outline, but its wall leaves only two at full height.
  job = """
    pixel 1 base 5 minimum 2 thin 3 smallest-lug AREA
    outline slope 44 0,0 9,0 9,9 0,9 size 9 length 9
    raised pad depth 4 slope 20 polygon -5,3 5,3 5,6 -5,6
    """

  expect pair_for(job.replace("AREA", "6")).right.shown().words().get(4) == "556996555"
  expect pair_for(job.replace("AREA", "6.001")).right.shown().words().all(row => row == "555555555")
}

test "a shape that stands on a lug is trimmed to it and goes with it, and a sipe cuts only the lug" {
  job = """
    pixel 1 base 5 minimum 2 thin 3 smallest-lug AREA outline slope 1 0,0 6,0 6,3 0,3 size 3 length 3
    raised pad depth 3 slope 1 polygon -1,0 4,0 4,3 -1,3
    raised dot depth 1 on pad slope 1 circle 1 at 0.5,2.5
    raised bar depth 1 on pad slope 1 polygon 2,0 6,0 6,1 2,1
    sunken sipe depth 2 on pad slope 1 line 1 -1,1.5 7,1.5
    """

  expect pair_for(job.replace("AREA", "2")).right.shown() == "988855 666655 889955"
  expect pair_for(job.replace("AREA", "3")).right.shown() == "988855 666655 888855"
  expect pair_for(job.replace("AREA", "13")).right.shown() == "555555 555555 555555"
}

test "a shape that stands in a groove in a lug is trimmed to that lug, and goes with it" {
  job = """
    pixel 1 base 5 minimum 2 thin 3 smallest-lug AREA outline slope 1 0,0 6,0 6,3 0,3 size 3 length 3
    raised pad depth 3 slope 1 polygon -1,0 4,0 4,3 -1,3
    sunken sipe depth 2 on pad slope 1 line 1 -1,1.5 7,1.5
    raised tie depth 1 on sipe slope 1 circle 1 at 1.5,1.5 repeat 2 by 4,0
    """

  expect pair_for(job.replace("AREA", "13")).right.shown() == "555555 555555 555555"
  expect pair_for(job.replace("AREA", "12")).right.shown() == "888855 676655 888855"
}

// A sole of one row, and the shapes that the tests below put on it in different orders.
const strip = "pixel 1 {settings} outline slope 1 0,0 6,0 6,1 0,1 size 1 length 1"
const slot = "sunken slot depth 3 slope 1 polygon 2,0 4,0 4,1 2,1"
const plug = "raised plug depth 1 slope 1 polygon 3,0 4,0 4,1 3,1"
const tray = "sunken tray depth 1 slope 1 polygon 0,0 6,0 6,1 0,1"
const rail = "raised rail depth 3 on tray slope 1 polygon 1,0 5,0 5,1 1,1"

test "a sunken face is cut by a deeper groove, even an earlier one, unless that was filled first" {
  expect pair_for("{strip} {slot} {tray} {rail}").right.shown() == "472274"
  expect pair_for("{strip} {tray} {slot} {rail}").right.shown() == "472274"
  expect pair_for("{strip} {slot} {plug} {tray} {rail}").right.shown() == "472774"
  expect pair_for("{strip} {plug} {slot} {tray} {rail}").right.shown() == "472274"
  expect pair_for("{strip} {tray} {slot} {plug} {rail}").right.shown() == "472674"
}

test "a groove that's only as deep as the face doesn't cut it" {
  expect pair_for("{strip} {tray} {slot.replace("3", "1")} {rail}").right.shown() == "477774"
  expect pair_for("{strip} {tray} {slot.replace("3", "1.001")} {rail}").right.shown() == "473374"
}

test "a groove doesn't trim lettering" {
  pair = pair_for("""
    {coarse} size 4 length 4
    raised pad depth 2 slope 1 polygon 0,0 6,0 6,4 0,4
    sunken sipe depth 2 on pad slope 1 line 1 2.5,-9 2.5,9
    raised mark depth 1 on pad slope 1 text "-" height 7 at 2.5,2.5
    """)

  expect pair.right.shown() == "775777 788877 775777 775777"
}

test "a wall ends before a channel, and exactly enough room will do" {
  // At this slope, a wall climbs 973 micrometers in one pixel, and 1946 in two.
  job = """
    pixel 1 {settings} outline slope 0.1 0,0 9,0 9,1 0,1 size 1 length 1
    raised pad depth DEPTH slope 45 polygon -1,-1 10,-1 10,2 -1,2 less line 1 4.5,-9 4.5,9
    """

  expect pair_for(job.replace("DEPTH", "1.946")).right.rows[1][3..8]
    == [6946, 5973, 5000, 5973, 6946]
  expect pair_for(job.replace("DEPTH", "1.947")).right.rows[1][3..8]
    == [5974, 5001, 5000, 5001, 5974]
}

test "a channel that's narrower than a pixel still cuts, and only its own shape" {
  pair = pair_for("""
    {coarse} size 4 length 4
    raised pad depth 3 slope 1 polygon 0,0 6,0 6,1 0,1 repeat 2 by 1,2 less line 0.1 2.2,-9 2.2,9
    raised bar depth 1 slope 1 polygon 0,3 6,3 6,4 0,4
    """)

  expect pair.right.shown() == "666666 585888 555555 885888"
}

test "a groove with no depth left still keeps out of its channel" {
  pair = pair_for("""
    {coarse} size 4 length 4
    sunken pit depth 9 slope 1 circle 1 at 0.5,0.5
    sunken slot depth 1 on pit slope 1 line 1 -1,2.5 7,2.5 less line 2 3,-9 3,9
    """)

  expect pair.right.shown() == "555555 225522 555555 255555"
}

// At this height, the font's grid is the pixels'.
const lettered = """
  pixel 1 {settings} outline slope 1 0,0 9,0 9,7 0,7 size F length 7
  raised mark depth 3 slope 1 text "\{size}" height 7 at 3.5,3.5
  """

test "lettering is in the mirrored place on the left, and reads correctly on both" {
  pair = pair_for("{lettered} raised stud depth 1 slope 1 circle 1 at 8.5,0.5")
  expect pair.right.shown()
    == "588888555 585555555 585555555 588885555 585555555 585555555 585555556"
  expect pair.left.shown()
    == "555888885 555855555 555855555 555888855 555855555 555855555 655855555"
}

test "turned lettering turns the other way on the left, and still reads correctly" {
  pair = pair_for("{lettered} turn 90")
  expect pair.right.shown()
    == "555555555 855555555 855855555 855855555 855855555 888888855 555555555"
  expect pair.left.shown()
    == "555555555 558888888 555558558 555558558 555558558 555555558 555555555"
}

fn spoiled_feet(source: Str) -> List<Foot> {
  job = parser.parse(source)
  plan = Plan(job, job.sizes[0])
  pair = draw_pair(job, plan)
  plan.inscriptions.filter(text => not pair.shows(text)).map(text => text.foot)
}

test "lettering that's cut into, hidden, off the sole or too fine is noticed, on each foot" {
  expect spoiled_feet(lettered) == []
  expect spoiled_feet("{lettered} sunken nick depth 1 slope 1 circle 1 at 1.5,0.5") == [:right]
  expect spoiled_feet("{lettered} sunken nick depth 1 slope 1 circle 1 at 5.5,0.5") == [:left]
  expect spoiled_feet(lettered.replace("at 3.5", "at 1.5")) == [:right, :left]
  expect spoiled_feet(lettered.replace("height 7 at 3.5,3.5", "height 0.1 at 3,3"))
    == [:right, :left]

  expect spoiled_feet("{lettered} raised flush depth 3 slope 1 circle 20 at 4,4") == [:right, :left]

  // One letter is whole, and the other misses the image altogether.
  expect spoiled_feet(lettered.replace(`{size}`, "F F").replace("at 3.5", "at 10"))
    == [:right, :left]
}

test "lettering that's flush with one pixel on any side or corner is noticed" {
  // The stroke covers three pixels, around the one at 3.5,3.5.
  dash = lettered.replace(`{size}`, "-")
  x = each(0.5, 1.5, 2.5, 3.5, 4.5, 5.5, 6.5)
  y = each(1.5, 2.5, 3.5, 4.5, 5.5)
  is_beside = 1.0 < x < 6.0 and 2.0 < y < 5.0 and not (2.0 < x < 5.0 and y == 3.5)
  spoiled = spoiled_feet("{dash} raised stud depth 3 slope 1 circle 1 at {x},{y}")
  expect spoiled == if is_beside { [:right, :left] } else { [] }
}

test "lettering whose strokes or dots could fall between pixels is noticed" {
  job = "pixel 1 {settings} outline slope 1 0,0 40,0 40,20 0,20 size 9 length 20"
  mark = "raised mark depth 1 slope 1 text"

  // The first of these loses its middle bar, and reads as a C. The second reads as 95.
  expect spoiled_feet("{job} {mark} \"E\" height 5.6 at 20,10") == [:right, :left]
  expect spoiled_feet("{job} {mark} \"9.5\" height 7 at 20,10") == [:right, :left]
  expect spoiled_feet("{job} {mark} \"E\" height 7 at 20,10") == []
  expect spoiled_feet("{job} {mark} \"9.5\" height 13.9 at 20,10") == [:right, :left]
  expect spoiled_feet("{job} {mark} \"9.5\" height 14 at 20,10") == []

  // A size that's narrower or shorter than the design has finer strokes.
  for size in ["length 20 width 39", "length 19.5 width 40"] {
    expect spoiled_feet("{job.replace("length 20", size)} {mark} \"E\" height 7 at 20,10")
      == [:right, :left]
  }
}

test "thin spots are the connected areas under the warning level, and not the outside" {
  sole = Sole {
    grid: Grid { width: 5, height: 2 },
    rows: [[0, 29, 30, 30, 20], [0, 30, 25, 30, 0]],
  }

  expect sole.thin_spots(30).map(spot => (spot.region.area(), spot.thinnest)) == [(2, 25), (1, 20)]
  expect sole.thin_spots(20) == [] and sole.thin_spots(1) == []
}

test "a round lug's volume is that of a cone's frustum" {
  pair = pair_for("""
    pixel 0.1 {settings} outline slope 5 0,0 30,0 30,30 0,30 size 30 length 30
    raised stud depth 4 slope 45 circle 16 at 15,15
    """)

  exact = pi * 4.0 * (8.0 * 8.0 + 8.0 * 12.0 + 12.0 * 12.0) / 3.0
  drawn = F64(pair.right.volume(100)) / 1e9 - 30.0 * 30.0 * 5.0
  expect (drawn / exact - 1.0).abs() < 0.01
}

test "a job that can't be drawn says why" {
  expect pair_for(
    "{coarse} size 4 length 4 raised far depth 1 slope 1 circle 1e300 at 0,0"
  ) fails grading.Undrawable.too_far("far")
  expect pair_for(
    "{coarse} size 4 length 4 raised pad depth 1 slope 1 circle 1 at 0,0 less circle 1 at 1e9,0"
  ) fails grading.Undrawable.too_far("a zone or a channel of pad")
  expect pair_for("{coarse} size 0 length 0.0001") fails grading.Undrawable.no_sole
}

// In millimeters, on and around a sole that's 16 across.
type Nearby = Int where -3 <= it <= 19
type Depth = Int where 1 <= it <= 6

data RandomShape {
  is_raised: Bool,
  is_line: Bool,
  is_gentle: Bool,
  depth: Depth,
  corners: [(Nearby, Nearby); 3],
}

// The outline has a notch, which can cut a lug in two.
fn random_job(shapes: [RandomShape], lettering: Str, lettering_at: Int) -> Text {
  var lines = List<Text>()
  for i, shape in shapes {
    direction = if shape.is_raised { "raised" } else { "sunken" }
    slope = if shape.is_gentle { 60 } else { 30 }
    figure = if shape.is_line { "line 2" } else { "polygon" }
    corners = shape.corners.map(((x, y)) => "{x},{y}").join(" ")
    lines.push("{direction} s{i} depth {shape.depth} slope {slope} {figure} {corners}")
  }

  lines.insert(lettering_at % (lines.size + 1), lettering)
  """
    pixel 1 base 5 minimum 2 thin 3 smallest-lug 6
    outline slope 30 0,0 16,2 14,16 9,16 8,7 6,16 1,14 size 7 length 16
    {lines.join("\n")}
    """
}

test "any pattern keeps the minimum, the slopes, and the mirror away from its lettering" (
  shapes: List<RandomShape>,
  lettering_at: u8,
) {
  mark = `sunken mark depth 1 slope 30 text "{size}" height 4 at 4,4`
  pair = pair_for(random_job(shapes.first_items(5), mark, lettering_at))
  outline = pair_for(random_job([], "", 0)).right.rows
  for y in 1..17 {
    for x in 1..17 {
      right = pair.right.rows[y][x]
      left = pair.left.rows[y][17 - x]
      expect if outline[y][x] == 0 { right == 0 and left == 0 } else { min(right, left) >= 2000 }

      // The lettering is within 2 pixels of (5, 13), and its walls spread 4 more through a lug.
      expect right == left or ((x - 5).abs() <= 6 and (y - 13).abs() <= 6)

      // At 30 degrees, a wall climbs 1732 micrometers in 1000.
      for rows in [pair.right.rows[..], pair.left.rows[..]] {
        for beside in [rows[y][x + 1], rows[y + 1][x]] {
          expect rows[y][x] == 0 or beside == 0 or (Int(rows[y][x]) - beside).abs() <= 1732
        }
      }
    }
  }
}

test "any one lug leaves no small top unless it's whole, and is listed if it leaves none" (
  shape: RandomShape,
) {
  job = parser.parse(random_job([RandomShape { ..shape, is_raised: true }], "", 0))
  plan = Plan(job, job.sizes[0])
  rows = draw_pair(job, plan).right.rows
  level = u16(5000 + 1000 * shape.depth)
  tops = Region.with_values(rows, level, level)

  :figure(figure) = job.shapes[0].content else panic("it isn't lettering")
  scale = grading.Grading(job, job.sizes[0])
  whole = scale.fill_unbroken(figure.loops(scale.tolerance()), job.shapes[0].places[0].offset)
  expect tops == whole or tops.pieces().all(piece => piece.area() >= 6)
  if tops.area() == 0 {
    expect not plan.removed.is_empty()
    expect rows.all(row => row.all(thickness => thickness == 0 or thickness == 5000))
  }

  for lug in plan.removed {
    if lug.removal is :nothing_left { continue }
    expect lug.removal is :too_small(piece)
      and piece.area() < 6
      and piece.intersection(tops).area() == 0
  }
}

test "whatever is stacked on a lug that's removed, nothing rises above the plain sole" (seed: u64) {
  design = Design(seed)
  var shapes: List<DesignShape> = [
    DesignShape {
      name: "sliver",
      is_raised: true,
      depth: 9000,
      parent: none,
      slope: 15,
      form: :circle(3, Point { x: 0.5, y: 10.5 }),
      repeats: [],
    },
  ]

  for shape in design.shapes {
    shapes.push(DesignShape { ..shape, parent: shape.parent.map(index => index + 1) else 0 })
  }

  // Above 190%, the tallest stack would be refused as over 65.535 mm.
  stacked = Design { ..design, smallest_lug: 30, shapes, thickness: min(design.thickness, 190) }
  pair = pair_for(stacked.source())
  plain_level = in_size(designs.base, stacked)
  for foot in Foot.all {
    expect pair.sole(foot).rows.all(row => row.all(thickness => thickness <= plain_level))
  }
}

fn expect_plain_soles(design: Design) {
  pair = pair_for(design.source())
  for foot in Foot.all { expect pair.sole(foot).rows == plain_sole(design, foot).rows }
}

test "both soles of any design are those of the plain version" (seed: u64) {
  expect_plain_soles(Design(seed))
}

test "both soles of 200 fixed designs are those of the plain version" {
  expect_plain_soles(Design(u64(each(0..200))))
}

test "both soles of any layered design are those of the plain version" (seed: u64) {
  expect_plain_soles(Design.layered(seed))
}

test "both soles of 100 fixed layered designs are those of the plain version" {
  expect_plain_soles(Design.layered(u64(each(0..100))))
}

// Returns the design's soles with no shapes, and then with one more each time.
fn stages_of(design: Design) -> List<Pair> {
  List.filled_by(design.shapes.size + 1, count => {
    pair_for(Design { ..design, shapes: copy design.shapes[..count] }.source())
  })
}

test "on its clear ground, no shape goes past the level that its depth is measured from" (
  seed: u64,
) {
  design = Design(seed)
  stages = stages_of(design)
  for foot in Foot.all {
    inside = pixels_where(((x, y)) => stages[0].sole(foot).rows[y][x] > 0)
    for i, shape in design.shapes {
      from = plain.level_under(shape, design)
      for (x, y) in plain.clear_ground(shape, inside, foot) {
        before = Int(stages[i].sole(foot).rows[y][x])
        expect min(before, from) <= stages[i + 1].sole(foot).rows[y][x] <= max(before, from)
      }
    }
  }
}

// Checks that no lug's top is further above the rubber that was there than its own depth.
fn expect_no_pins(layered: Design) {
  // Lettering doesn't count as a cut, so here it's only ever raised.
  shapes = layered.shapes.map(shape => {
    DesignShape { ..shape, is_raised: shape.is_raised or shape.form is :text(_, _, _) }
  })

  design = Design { ..layered, shapes, thickness: 100 }
  job = parser.parse(design.source())
  layers = Plan(job, job.sizes[0]).layers
  stages = stages_of(design)
  for i, shape in design.shapes {
    if not shape.is_raised or shape.parent is none or shape.form is :text(_, _, _) { continue }

    // A lug may be a pixel off the faces under it, where they're flush.
    var top = copy layers[i].face, under = shape.parent
    while under is some(index) {
      (top, under) = (top.intersection(layers[index].face), design.shapes[index].parent)
    }

    for span in top.spans {
      for had in stages[i].right.rows[span.y][span.start..span.end] {
        expect Int(layers[i].level) - had <= shape.depth
      }
    }
  }
}

test "no lug stands where a groove had cut away the face that it's on" (seed: u64) {
  expect_no_pins(Design.layered(seed))
}

test "no lug in 200 fixed designs stands where a groove had cut away the face that it's on" {
  expect_no_pins(Design.layered(u64(each(0..200))))
}

// Returns how far a wall with this slope may climb between two pixels, in micrometers.
fn climb(slope: Int, a: Pixel, b: Pixel, design: Design) -> F64 {
  F64(a.0 - b.0).hypot(F64(a.1 - b.1)) * F64(design.pixel) / F64(slope).to_radians().tan()
}

test "each shape adds no wall that's steeper than its own, except where the outline cuts it" (
  seed: u64,
) {
  design = Design(seed)
  stages = stages_of(design)
  for foot in Foot.all {
    bare = stages[0].sole(foot).rows
    outside = pixels_where(((x, y)) => bare[y][x] == 0)
    inside = Set.of(pixels_where(((x, y)) => bare[y][x] > 0))
    for a in inside {
      // The outline's wall starts at the plain sole's thickness, and is up to 3% gentler than
      // asked.
      nearest = outside.min_by(b => climb(45, a, b, design)) else panic("the border is outside")
      cut_side = F64(in_size(designs.base, design))
        + 0.97 * climb(design.outline_slope, a, nearest, design)
        - 1.0
      for i, shape in design.shapes {
        (before, after) = (stages[i].sole(foot).rows, stages[i + 1].sole(foot).rows)
        low = F64(after[a.1][a.0])
        slope = if low >= cut_side { min(shape.slope, design.outline_slope) } else { shape.slope }
        for b in around(a) {
          if not inside.has(b) { continue }
          had = (F64(before[b.1][b.0]) - F64(before[a.1][a.0])).abs()
          expect F64(after[b.1][b.0]) - low <= max(had, climb(slope, a, b, design).ceil())
        }
      }
    }
  }
}

// Returns the square of 25 pixels that this one is in the middle of.
fn around(pixel: Pixel) -> List<Pixel> {
  List.filled_by(25, i => (pixel.0 + i % 5 - 2, pixel.1 + i / 5 - 2))
}
