// A slow, plain version of a whole pair of soles, written from README.md and NOTES.md. It works a
// pixel at a time, and draws the left sole directly, with its lettering the right way around.
//
// All that it takes from the program is what each step of a wall costs, which walls.tests checks.
import ./designs {
  Design, DesignShape, DesignStencil, Form, Repeat, base, minimum, sole_length, sole_width,
}
import ./figures { Point }
import ./jobs { Foot }
import ./walls { Steps }

// An image has a blank pixel on each side of the sole.
const width = sole_width + 2
const height = sole_length + 2

// A column and a row.
pub type Pixel = (Int, Int)

// Some pixels of one copy of a shape.
pub data Piece {
  name: Text,
  pixels: List<Pixel>,
  is_too_narrow: Bool = false,
  is_partly_kept: Bool = false,
}

pub data PlainSole { rows: List<List<u16>>, removed: List<Piece> }

pub fn PlainSole.at(self, pixel: Pixel) -> Int { @rows[pixel.1][pixel.0] }

pub fn plain_sole(design: Design, foot: Foot) -> PlainSole {
  inside = pixels_where(pixel => winding(design.outline, center_of(pixel, foot)) != 0)
  outside = pixels_where(pixel => not inside.has(pixel))
  outline_steps = Steps(F64(design.outline_slope), u16(design.pixel))
  plain = in_size(base, design)
  ceiling = image(pixel => plain + gap(outside, pixel, outline_steps))

  var rows = image(_ => plain), faces = List<List<Pixel>>(), removed = List<Piece>()
  var surfaces = List<List<List<Int>>>()
  for shape in design.shapes {
    level = level_of(shape, design)
    is_lug = shape.is_raised and shape.form is not :text(_, _, _)
    var room = inside.filter(((x, y)) => ceiling[y][x] >= level), face = List<Pixel>()
    if shape.is_raised and shape.parent is some(parent) {
      var supports: List<List<Pixel>> = [faces[parent]], lower = parent
      while design.shapes[lower].parent is some(next) {
        if design.shapes[next].is_raised { supports.push(faces[next]) }
        lower = next
      }

      cut = Set.of(cut_below(parent, surfaces, design))
      standing = places_of(shape.repeats).flat_map(((_, offset)) => {
        trimming = supports.filter(support => not lies_on(support, shape.form, offset, foot))
        top = covered(shape.form, offset, foot)
        on_faces = top.filter(pixel => trimming.all(own => own.has(pixel)))
        is_over_cut = is_lug and on_faces.any(pixel => cut.has(pixel) and faces[parent].has(pixel))
        on_faces.filter(pixel => not (is_over_cut and cut.has(pixel)))
      })

      room.retain(pixel => standing.has(pixel))
    }

    steps = Steps(F64(shape.slope), u16(design.pixel))
    clear = clear_ground(shape, inside, foot)
    depth = (level - level_under(shape, design)).abs()
    room.retain(pixel => not clear.has(pixel) and gap(clear, pixel, steps) >= depth)

    zone = shape.zone.map(stencil => under(stencil, foot).filter(pixel => inside.has(pixel)))
    for whole in copies(shape, foot) {
      if zone is some(zoned) and not whole.pixels.any(pixel => zoned.has(pixel)) { continue }
      trimmed = whole.pixels.filter(pixel => room.has(pixel))
      if is_lug and trimmed.is_empty() { removed.push(Piece { name: whole.name, pixels: [] }) }
      (listed, drawn) = (removed.size, face.size)
      for piece in connected(trimmed) {
        is_judged = is_lug and trimmed != whole.pixels
        if is_judged and piece.size < design.smallest_lug {
          removed.push(Piece { name: whole.name, pixels: piece })
        } else if is_judged
            and design.narrowest_lug is some(narrowest)
            and not has_width(piece, narrowest.ceil_div(design.pixel)) {
          removed.push(Piece { name: whole.name, pixels: piece, is_too_narrow: true })
        } else {
          face.extend(piece)
        }
      }

      for edit piece in removed[listed..] { piece.is_partly_kept = face.size > drawn }
    }

    surface = image(pixel => level + gap(face, pixel, steps) * if shape.is_raised { -1 } else { 1 })
    rows = image(((x, y)) => {
      if shape.is_raised { max(rows[y][x], surface[y][x]) } else { min(rows[y][x], surface[y][x]) }
    })

    faces.push(face)
    surfaces.push(surface)
  }

  sole = image(((x, y)) => if inside.has((x, y)) { min(rows[y][x], ceiling[y][x]) } else { 0 })
  PlainSole { rows: sole.map(row => row.map(thickness => u16(thickness))), removed }
}

// Returns where the grooves so far have gone below a shape's level, unless the rubber was raised
// again by the time of that shape. `surfaces` has each shape's face and walls.
fn cut_below(parent: Int, surfaces: [List<List<Int>>], design: Design) -> List<Pixel> {
  level = level_of(design.shapes[parent], design)
  pixels_where(((x, y)) => {
    var is_cut = false
    for i, surface in surfaces {
      shape = design.shapes[i]
      if shape.form is :text(_, _, _) { continue }
      if not shape.is_raised and surface[y][x] < level { is_cut = true }
      if shape.is_raised and (i == parent or (i < parent and surface[y][x] >= level)) {
        is_cut = false
      }
    }

    is_cut
  })
}

// Each pixel of the lug that's off the face is within a quarter of a pixel of the lug's own edge,
// and neither those pixels nor the lug's corners are more than 2.25 pixels from the face.
fn lies_on(face: [Pixel], form: Form, offset: Point, foot: Foot) -> Bool {
  if form is :text(_, _, _) { return false }
  off = covered(form, offset, foot).filter(pixel => not face.has(pixel))
  var places = off.map(pixel => center_of(pixel, foot))
  if form is :polygon(corners) { places.extend(corners.map(corner => corner.plus(offset))) }

  nudged = [(-0.25, -0.25), (-0.25, 0.25), (0.25, -0.25), (0.25, 0.25)].map(((x, y)) => {
    with_centers_in(form, offset.plus(Point { x, y }), foot)
  })

  off.all(pixel => nudged.any(moved => not moved.has(pixel))) and places.all(place => {
    face
      .map(pixel => center_of(pixel, foot).minus(place))
      .any(to => max(to.x.abs(), to.y.abs()) <= 2.25)
  })
}

pub fn clear_ground(shape: DesignShape, inside: [Pixel], foot: Foot) -> List<Pixel> {
  channels = Set.of(shape.channels.flat_map(channel => under(channel, foot)))
  zone = Set.of(shape.zone.map(stencil => under(stencil, foot)) else copy inside)
  inside.filter(pixel => channels.has(pixel) or not zone.has(pixel))
}

fn under(stencil: DesignStencil, foot: Foot) -> List<Pixel> {
  places_of(stencil.repeats).flat_map(((_, offset)) => covered(stencil.form, offset, foot))
}

// Names each copy of the lettering that isn't all at its level, or touches something else that is.
pub fn spoiled_lettering(
  shape: DesignShape,
  design: Design,
  sole: PlainSole,
  foot: Foot,
) -> List<Text> {
  :text(_, center, _) = shape.form else return []

  // A copy may have a letter that misses the image altogether. In the middle, all of it shows.
  to_middle = Point { x: (13.0 - center.x).round(), y: (11.0 - center.y).round() }
  whole = covered(shape.form, to_middle, foot).size
  level = level_of(shape, design)
  islands = connected(pixels_where(pixel => sole.at(pixel) == level))
  copies(shape, foot)
    .filter(
      ink => not connected(ink.pixels).all(letter => islands.has(letter)) or ink.pixels.size < whole
    )
    .map(ink => ink.name)
}

fn level_of(shape: DesignShape, design: Design) -> Int { max(level_asked(shape, design), minimum) }

pub fn level_asked(shape: DesignShape, design: Design) -> Int {
  depth = in_size(shape.depth, design)
  level_under(shape, design) + if shape.is_raised { depth } else { -depth }
}

// Returns the level that its depth is measured from.
pub fn level_under(shape: DesignShape, design: Design) -> Int {
  if shape.parent is some(parent) {
    level_of(design.shapes[parent], design)
  } else {
    in_size(base, design)
  }
}

// Returns what the plain sole's thickness, or a depth, comes to in the design's size.
pub fn in_size(micrometers: Int, design: Design) -> Int {
  hundredths = micrometers * design.thickness
  nearest = hundredths / 100 + if hundredths % 100 >= 50 { 1 } else { 0 }
  if nearest == 0 { 1 } else { nearest }
}

fn image(thickness: fn(Pixel) -> Int) -> List<List<Int>> {
  List.filled_by(height, y => List.filled_by(width, x => thickness((x, y))))
}

// They're in reading order.
pub fn pixels_where(is_in: fn(Pixel) -> Bool) -> List<Pixel> {
  List.filled_by(width * height, i => (i % width, i / width)).filter(pixel => is_in(pixel))
}

// Returns how far a wall is from its face's level, in micrometers.
fn gap(face: [Pixel], pixel: Pixel, steps: Steps) -> Int {
  var cheapest = 1 << 40
  for (x, y) in face {
    cheapest = min(cheapest, path_cost(x - pixel.0, y - pixel.1, steps))
  }

  cheapest / 16_384
}

// The cheapest path uses only the two kinds of step whose directions are either side of the line.
pub fn path_cost(dx: Int, dy: Int, steps: Steps) -> Int {
  long = max(dx.abs(), dy.abs())
  short = min(dx.abs(), dy.abs())
  if long >= 2 * short {
    short * steps.knight + (long - 2 * short) * steps.straight
  } else {
    (long - short) * steps.knight + (2 * short - long) * steps.diagonal
  }
}

fn touches(a: Pixel, b: Pixel) -> Bool { (a.0 - b.0).abs() <= 1 and (a.1 - b.1).abs() <= 1 }

// Splits the pixels into connected pieces, and keeps their order.
pub fn connected(pixels: [Pixel]) -> List<List<Pixel>> {
  var rest = copy pixels, pieces = List<List<Pixel>>()
  while not rest.is_empty() {
    var piece: List<Pixel> = [rest.remove(0)], done = 0
    while done < piece.size {
      from = piece[done]
      piece.extend(rest.filter(pixel => touches(pixel, from)))
      rest.retain(pixel => not touches(pixel, from))
      done += 1
    }

    pieces.push(piece.sorted_by(((x, y)) => (y, x)))
  }

  pieces
}

// Tries a disc that's this many pixels wide in every place.
pub fn has_width(pixels: [Pixel], across: Int) -> Bool {
  radius = F64(across) / 2.0
  disc = List
    .filled_by(across * across, i => (i % across, i / across))
    .filter(((x, y)) => (F64(x) + 0.5 - radius).hypot(F64(y) + 0.5 - radius) <= radius)
  top = Set.of(pixels)
  pixels.any(at => disc.all(((x, y)) => top.has((at.0 + x - disc[0].0, at.1 + y - disc[0].1))))
}

// Returns each copy of the shape, before it's trimmed.
fn copies(shape: DesignShape, foot: Foot) -> List<Piece> {
  places_of(shape.repeats).map(((numbers, offset)) => Piece {
    name: if numbers.is_empty() { shape.name } else { "{shape.name}[{numbers.join(",")}]" },
    pixels: covered(shape.form, offset, foot),
  })
}

// Returns each copy's numbers, and how far it's moved.
fn places_of(repeats: [Repeat]) -> List<(List<Text>, Point)> {
  var places: List<(List<Text>, Point)> = [([], Point { x: 0.0, y: 0.0 })]
  for repeat in repeats {
    places = places.flat_map(((numbers, at)) => List.filled_by(repeat.count, i => {
      x = at.x + F64(i) * repeat.step.x
      (numbers + ["{i + 1}"], Point { x, y: at.y + F64(i) * repeat.step.y })
    }))
  }

  places
}

// Returns where a pixel's center is in the design.
fn center_of(pixel: Pixel, foot: Foot) -> Point {
  column = if foot is :left { width - 1 - pixel.0 } else { pixel.0 }
  Point { x: F64(column) - 0.5, y: F64(sole_length - pixel.1) + 0.5 }
}

// Of the designs' figures, only a polygon can have a part that's narrower than a pixel.
fn covered(form: Form, offset: Point, foot: Foot) -> List<Pixel> {
  filled = with_centers_in(form, offset, foot)
  :polygon(corners) = form else return filled
  centers = filled.map(pixel => center_of(pixel, foot).minus(offset))
  mended = pixels_where(pixel => {
    filled.has(pixel) or is_missed(corners, centers, center_of(pixel, foot).minus(offset))
  })

  is_whole = mended.all(pixel => filled.any(other => touches(pixel, other)))
    and connected(mended).size == connected(filled).size
  if is_whole { filled } else { mended }
}

fn with_centers_in(form: Form, offset: Point, foot: Foot) -> List<Pixel> {
  pixels_where(pixel => {
    at = center_of(pixel, foot).minus(offset)
    match form {
      :polygon(corners) => winding(corners, at) != 0
      :line(pen, from, to) => distance(at, from, to) < F64(pen) / 2.0
      :circle(diameter, center) => distance(at, center, center) < F64(diameter) / 2.0
      :text(letters, center, quarter_turns) => {
        // This is from the text's center, as someone who looks at this foot's image sees it.
        across = if foot is :left { center.x - at.x } else { at.x - center.x }
        var seen = Point { x: across, y: at.y - center.y }
        turns = if foot is :left { -quarter_turns } else { quarter_turns }
        for _ in 0..turns.floor_mod(4) { seen = Point { x: seen.y, y: -seen.x } }
        is_ink(letters, seen)
      }
    }
  })
}

// An edge passes within half a pixel of this center, along its row or its column, and no center
// there that's within a pixel of the edge is filled. A tie goes to the pixel on the left, or above.
fn is_missed(corners: [Point], filled: [Point], at: Point) -> Bool {
  if corners.all(corner => corner == Point { x: at.x + 0.5, y: at.y - 0.5 }) { return true }
  for way in [Point { x: 1.0, y: 0.0 }, Point { x: 0.0, y: -1.0 }] {
    along = corners.map(corner => corner.minus(at)).map(to => to.x * way.x + to.y * way.y)
    aside = corners.map(corner => corner.minus(at)).map(to => to.x * way.y - to.y * way.x)
    for a in 0..corners.size {
      b = (a + 1) % corners.size
      if (aside[a] < 0.0) == (aside[b] < 0.0) { continue }
      edge = (along[a] * aside[b] - along[b] * aside[a]) / (aside[b] - aside[a])
      if -0.5 < edge <= 0.5 and [-1.0, 0.0, 1.0].all(step => {
        (step - edge).abs() > 1.0 or not filled.has(at.plus(way.times(step)))
      }) {
        return true
      }
    }
  }

  false
}

// A point on a left or top edge is inside.
pub fn winding(corners: [Point], at: Point) -> Int {
  var total = 0
  for i, a in corners {
    b = corners[(i + 1) % corners.size]
    side = (b.y - a.y) * (at.x - a.x) - (b.x - a.x) * (at.y - a.y)
    if a.y < at.y <= b.y and side >= 0.0 { total += 1 }
    if b.y < at.y <= a.y and side <= 0.0 { total -= 1 }
  }

  total
}

// Returns how far a point is from the nearest one on a straight line between two others.
pub fn distance(at: Point, from: Point, to: Point) -> F64 {
  (dx, dy) = (to.x - from.x, to.y - from.y)
  along = (at.x - from.x) * dx + (at.y - from.y) * dy
  share = if along <= 0.0 { 0.0 } else { min(along / (dx * dx + dy * dy), 1.0) }
  (at.x - from.x - share * dx).hypot(at.y - from.y - share * dy)
}

// The text is upright and 7 high, and is centered on 0,0.
fn is_ink(letters: Str, at: Point) -> Bool {
  any i, letter in letters.bytes {
    x = at.x - 6.5 * (F64(i) - F64(letters.size - 1) / 2.0)
    bars(letter).any(((x0, y0, x1, y1)) => {
      distance(Point { x, y: at.y }, Point { x: x0, y: y0 }, Point { x: x1, y: y1 }) < 0.5
    })
  }
}

fn bars(letter: u8) -> List<(F64, F64, F64, F64)> {
  stem = (-2.0, -3.0, -2.0, 3.0)
  match letter {
    'F' => [stem, (-2.0, 3.0, 2.0, 3.0), (-2.0, 0.0, 1.0, 0.0)]
    'L' => [stem, (-2.0, -3.0, 2.0, -3.0)]
    '-' => [(-1.0, 0.0, 1.0, 0.0)]
    else => panic("the designs have no other letters")
  }
}
