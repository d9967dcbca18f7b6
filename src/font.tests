import random
import ./designs { pick }
import ./figures { Bounds }
import ./jobs { Foot }
import ./parser
import ./plain { Pixel, connected, distance }
import ./plans
import ./raster { Vertex }
import ./region { Grid }
import ./sketches { covers }
import ./soles

const alphabet = "ABCDEFGHIJKLMNOPQRSTUVWXYZ0123456789.-+/"

test "every glyph is different, and stays in its box" {
  expect Set.of(alphabet.char_list().map(character => Text(strokes_of(character) else ""))).size
    == 40
  for character in alphabet.chars {
    box = Bounds.of(loops("{character}", 7.0, 0.01).flat_map(ring => copy ring))
    expect box.low.x > -2.501 and box.high.x < 2.501 and box.low.y > -3.501 and box.high.y < 3.501
  }
}

test "text is centered, and as high as was asked" {
  box = Bounds.of(loops("H H", 14.0, 0.01).flat_map(ring => copy ring))
  expect [box.low.x, box.high.x, box.low.y, box.high.y].map(n => n.to_fixed(3))
    == ["-18.000", "18.000", "-7.000", "7.000"]
}

// Draws each character on 10 by 14 pixels, side by side.
fn specimen(characters: Str) -> Text {
  faces = characters.char_list().map(character => {
    rings = loops("{character}", 14.0, 0.01).map(ring => ring.map(point => {
      Vertex { x: in_subpixels(5.0 + point.x), y: in_subpixels(7.0 - point.y) }
    }))

    raster.fill(rings, Grid { width: 10, height: 14 })
  })

  List
    .filled_by(14, y => {
      faces
        .map(face => {
          List.filled_by(10, x => if covers(face, x, y) { "#" } else { "." }).join("")
        })
        .join(" ")
    })
    .join("\n")
}

fn in_subpixels(pixels: F64) -> Int {
  (pixels * F64(raster.subpixels)).round().to_int() else panic("a glyph is small")
}

// If a glyph changes, read its new picture before you put it here.
test "each glyph looks like its character" {
  expect specimen("01234567") == """
    ..######.. ....##.... ..######.. ..######.. ......##.. ########## ....####.. ##########
    .########. ...###.... .########. .########. .....###.. ########## ...#####.. ##########
    ###....### ..####.... ###....### ###....### .....###.. ##........ ..###..... .......##.
    ##......## ..####.... ##......## ##......## ....####.. ##........ .###...... .......##.
    ##......## ....##.... ........## ........## ...#####.. ########.. ###....... ......##..
    ##......## ....##.... .......### .......### ..###.##.. #########. ##........ ......##..
    ##..##..## ....##.... ......###. ....#####. ..##..##.. .......### ########.. .....##...
    ##..##..## ....##.... .....###.. ....#####. .##...##.. ........## #########. .....##...
    ##......## ....##.... ....###... .......### ########## ........## ##.....### ....##....
    ##......## ....##.... ...###.... ........## ########## ........## ##......## ....##....
    ##......## ....##.... ..###..... ##......## ......##.. ##......## ##......## ...##.....
    ###....### ....##.... .###...... ###....### ......##.. ###....### ###....### ...##.....
    .########. ..######.. ########## .########. ......##.. .########. .########. ..##......
    ..######.. ..######.. ########## ..######.. ......##.. ..######.. ..######.. ..##......
    """

  expect specimen("89.-+/AB") == """
    ..######.. ..######.. .......... .......... .......... ........## ....##.... ########..
    .########. .########. .......... .......... .......... .......### ...####... #########.
    ###....### ###....### .......... .......... ....##.... .......##. ..######.. ##.....###
    ##......## ##......## .......... .......... ....##.... ......###. .###..###. ##......##
    ##......## ##......## .......... .......... ....##.... .....###.. ###....### ##......##
    ###....### ###.....## .......... .......... ....##.... .....##... ##......## ##.....###
    .########. .######### .......... ..######.. ########## ....###... ##......## #########.
    .########. ..######## .......... ..######.. ########## ...###.... ##......## #########.
    ###....### ........## .......... .......... ....##.... ...##..... ########## ##.....###
    ##......## .......### .......... .......... ....##.... ..###..... ########## ##......##
    ##......## ......###. .......... .......... ....##.... .###...... ##......## ##......##
    ###....### .....###.. .......... .......... ....##.... .##....... ##......## ##.....###
    .########. ..#####... ....##.... .......... .......... ###....... ##......## #########.
    ..######.. ..####.... ....##.... .......... .......... ##........ ##......## ########..
    """

  expect specimen("CDEFGHIJ") == """
    ..######.. ######.... ########## ########## ..######.. ##......## ..######.. ........##
    .########. #######... ########## ########## .########. ##......## ..######.. ........##
    ###....### ##...###.. ##........ ##........ ###....### ##......## ....##.... ........##
    ##......## ##....###. ##........ ##........ ##......## ##......## ....##.... ........##
    ##........ ##.....### ##........ ##........ ##........ ##......## ....##.... ........##
    ##........ ##......## ##........ ##........ ##........ ##......## ....##.... ........##
    ##........ ##......## ########.. ########.. ##..###### ########## ....##.... ........##
    ##........ ##......## ########.. ########.. ##..###### ########## ....##.... ........##
    ##........ ##......## ##........ ##........ ##......## ##......## ....##.... ........##
    ##........ ##.....### ##........ ##........ ##......## ##......## ....##.... ........##
    ##......## ##....###. ##........ ##........ ##......## ##......## ....##.... ##......##
    ###....### ##...###.. ##........ ##........ ###....### ##......## ....##.... ###....###
    .########. #######... ########## ##........ .########. ##......## ..######.. .########.
    ..######.. ######.... ########## ##........ ..######.. ##......## ..######.. ..######..
    """

  expect specimen("KLMNOPQR") == """
    ##......## ##........ ##......## ##......## ..######.. ########.. ..######.. ########..
    ##.....### ##........ ###....### ###.....## .########. #########. .########. #########.
    ##....###. ##........ ###....### ###.....## ###....### ##.....### ###....### ##.....###
    ##...###.. ##........ ####..#### ####....## ##......## ##......## ##......## ##......##
    ##..###... ##........ ########## #####...## ##......## ##......## ##......## ##......##
    ##.###.... ##........ ##.####.## ##.##...## ##......## ##.....### ##......## ##.....###
    #####..... ##........ ##.####.## ##.###..## ##......## #########. ##......## #########.
    #####..... ##........ ##..##..## ##..###.## ##......## ########.. ##......## ########..
    ##.###.... ##........ ##......## ##...##.## ##......## ##........ ##..##..## ##...##...
    ##..###... ##........ ##......## ##...##### ##......## ##........ ##..###### ##...###..
    ##...###.. ##........ ##......## ##....#### ##......## ##........ ##...####. ##....###.
    ##....###. ##........ ##......## ##.....### ###....### ##........ ###..####. ##.....##.
    ##.....### ########## ##......## ##.....### .########. ##........ .######### ##.....###
    ##......## ########## ##......## ##......## ..######.. ##........ ..####..## ##......##
    """

  expect specimen("STUVWXYZ") == """
    ..######.. ########## ##......## ##......## ##......## ##......## ##......## ##########
    .########. ########## ##......## ##......## ##......## ###....### ###....### ##########
    ###....### ....##.... ##......## ###....### ##......## .##....##. .##....##. .......##.
    ##......## ....##.... ##......## .##....##. ##......## .###..###. .###..###. ......###.
    ##........ ....##.... ##......## .##....##. ##......## ..######.. ..######.. .....###..
    ###....... ....##.... ##......## .###..###. ##......## ...####... ...####... .....##...
    .#######.. ....##.... ##......## ..##..##.. ##..##..## ...####... ...####... ....###...
    ..#######. ....##.... ##......## ..##..##.. ##.####.## ...####... ....##.... ...###....
    .......### ....##.... ##......## ..######.. ##.####.## ...####... ....##.... ...##.....
    ........## ....##.... ##......## ...####... ########## ..######.. ....##.... ..###.....
    ##......## ....##.... ##......## ...####... ####..#### .###..###. ....##.... .###......
    ###....### ....##.... ###....### ...####... ###....### .##....##. ....##.... .##.......
    .########. ....##.... .########. ....##.... ###....### ###....### ....##.... ##########
    ..######.. ....##.... ..######.. ....##.... ##......## ##......## ....##.... ##########
    """
}

test "characters run from left to right, and a space leaves room for one" {
  left_edges = loops(".- .", 7.0, 0.01).map(ring => Bounds.of(ring).low.x.to_fixed(2))

  // A stroke is a disc at each end, and then a bar between them.
  expect left_edges.chunks(3).map(stroke => copy stroke[0]) == ["-10.25", "-4.75", "9.25"]
}

// Lettering of any characters, height and angle, on a sole that's 40 by 30 before it's stretched.
data Marked { text: Text, height: F64, center: Point, turn: F64, stretch: Point, source: Text }

// The sole also has a few small shapes at the lettering's level and at others, to spoil it.
fn Marked.new(seed: u64) -> Marked {
  var rng = random.new(seed)
  text = List.filled_by(rng.between(1, 2), _ => "{pick(edit rng, alphabet.char_list())}").join("")
  height = 4.0 + 12.0 * rng.float()
  center = Point { x: 10.0 + 20.0 * rng.float(), y: 8.0 + 14.0 * rng.float() }
  turn = pick(edit rng, [0.0, 90.0, 360.0 * rng.float()])
  (width, length) = (pick(edit rng, [34, 40, 54]), pick(edit rng, [26, 30, 40]))
  directions = ["raised", "sunken"]
  var shapes: List<Text> = [
    """
      {pick(edit rng, directions)} mark depth 1 slope 20
      text "{text}" height {height} at {center.x},{center.y} turn {turn}
      """,
  ]

  for i in 0..rng.below(4) {
    shapes.push("""
      {pick(edit rng, directions)} dot{i} depth {rng.between(1, 2)} slope 20
      circle 3 at {rng.between(5, 35)},{rng.between(5, 25)}
      """)
  }

  rng.shuffle(edit shapes)
  source = """
    pixel 1 base 5 minimum 2 thin 3 smallest-lug 0
    outline slope 20 0,0 40,0 40,22 30,30 0,30 size 9 length {length} width {width}
    {shapes.join("\n")}
    """

  stretch = Point { x: F64(width) / 40.0, y: F64(length) / 30.0 }
  Marked { text, height, center, turn, stretch, source }
}

// Returns the straight parts of the pen's path, as they should be seen on this foot before
// stretching.
fn Marked.path(self, foot: Foot) -> List<(Point, Point)> {
  (center, turn) = if foot is :left {
    (Point { ..@center, x: 40.0 - @center.x }, -@turn)
  } else {
    (@center, @turn)
  }

  var path = List<(Point, Point)>()
  for i, character in @text.char_list() {
    left = 6.5 * (F64(i) - F64(@text.size - 1) / 2.0) - 2.0
    for stroke in strokes(character).words() {
      points = stroke.bytes.chunks(2).map(digits => {
        upright = Point { x: left + F64(digits[0] - '0'), y: F64(digits[1] - '0') - 3.0 }
        upright.times(@height / 7.0).turned(turn.to_radians()).plus(center)
      })

      for k in 1..points.size { path.push((points[k - 1], points[k])) }
    }
  }

  path
}

// Returns how many of the two feet have lettering that isn't listed as spoiled, after checking it.
fn check_unspoiled(marked: Marked) -> Int {
  job = parser.parse(marked.source)
  plan = plans.Plan(job, job.sizes[0])
  pair = soles.draw_pair(job, plan)
  unspoiled = plan.inscriptions.filter(inscription => pair.shows(inscription))
  for inscription in unspoiled {
    level = if marked.source.contains("raised mark") { 6000 } else { 4000 }
    expect_whole_and_clear(marked, inscription.foot, pair.sole(inscription.foot).rows, level)
  }

  unspoiled.size
}

fn expect_whole_and_clear(marked: Marked, foot: Foot, rows: [List<u16>], level: Int) {
  path = marked.path(foot)
  radius = marked.height / 14.0
  var ink = List<Pixel>(), others = List<Pixel>(), centers = List<Point>()
  for y, row in rows {
    for x, thickness in row {
      at = Point {
        x: (F64(x) - 0.5) / marked.stretch.x,
        y: (F64(rows.size - y) - 1.5) / marked.stretch.y,
      }

      // Round edges are followed to a tenth of a pixel.
      is_under_pen = path.any(((from, to)) => distance(at, from, to) < radius - 0.12)
      expect thickness == level or not is_under_pen
      if thickness != level { continue }
      if path.any(((from, to)) => distance(at, from, to) < radius + 0.01) {
        ink.push((x, y))
        centers.push(at)
      } else {
        others.push((x, y))
      }
    }
  }

  // No part of a stroke is missing, and nothing else at its level touches it.
  for (from, to) in path {
    for eighths in 0..=8 {
      on_path = from.plus(to.minus(from).times(F64(eighths) / 8.0))
      expect centers.any(at => distance(at, on_path, on_path) < 2.5 * radius)
    }
  }

  expect connected(ink + others).all(island => {
    island.all(pixel => ink.has(pixel)) or island.all(pixel => others.has(pixel))
  })
}

test "any lettering that isn't listed as spoiled is whole and clear, and reads correctly" (
  seed: u64,
) {
  _ = check_unspoiled(Marked(seed))
}

test "200 fixed jobs have much unspoiled lettering, which is whole, clear and reads correctly" {
  expect List.filled_by(200, seed => check_unspoiled(Marked(u64(seed)))).sum() >= 100
}
