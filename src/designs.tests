// Generates small jobs for tests, with every kind of shape, repeats, `on`, zones and channels, at
// any thickness.
//
// A design is in pixels. Its round edges pass well clear of the pixels' centers, so that plain
// geometry says just which pixels each shape covers.
import random { Rng }
import ./figures { Point }

// The size of the outline, whose lower left corner is at 0,0.
pub const sole_width = 26
pub const sole_length = 22

// Depths and thicknesses are in micrometers.
pub const base = 5000
pub const minimum = 2000
pub const thin = 3000

pub data Design {
  pixel: Int,           // in micrometers
  smallest_lug: Int,    // in pixels
  narrowest_lug: Int?,  // in micrometers
  outline: List<Point>,
  outline_slope: Int,
  shapes: List<DesignShape>,
  thickness: Int = 100,  // its size's, in percent
}

pub data DesignShape {
  name: Text,
  is_raised: Bool,
  depth: Int,
  parent: Int?,
  slope: Int,
  form: Form,
  repeats: List<Repeat>,
  zone: DesignStencil? = none,
  channels: List<DesignStencil> = [],
}

pub data DesignStencil { form: Form, repeats: List<Repeat> }

pub type Form =
  | polygon(List<Point>)
  | line(width: Int, from: Point, to: Point)
  | circle(diameter: Int, center: Point)
  | text(letters: Text, center: Point, quarter_turns: Int)  // It's 7 high.

pub data Repeat { count: Int, step: Point }

pub fn Design.new(seed: u64) -> Design {
  var rng = random.new(seed), shapes = List<DesignShape>()
  for _ in 0..rng.between(1, 5) { shapes.push(random_shape(edit rng, shapes)) }

  // The notch can cut a lug in two.
  notch = rng.between(5, 20)
  corners = [(0, 0), (26, 2), (25, 22), (notch + 2, 22), (notch, 14), (notch - 2, 22), (1, 20)]
  var design = Design {
    pixel: pick(edit rng, [250, 500, 1000]),
    smallest_lug: pick(edit rng, [0, 4, 12, 30]),
    outline: corners.map(((x, y)) => Point { x: F64(x), y: F64(y) }),
    outline_slope: pick(edit rng, [1, 8, 20]),
    narrowest_lug: if rng.chance(0.7) { pick(edit rng, [500, 1100, 2000, 3000]) } else { none },
    shapes,
  }

  for edit shape in design.shapes {
    if shape.form is :text(_, _, _) { continue }
    shape.channels = List.filled_by(pick(edit rng, [0, 0, 0, 1, 2]), _ => random_stencil(edit rng))
    if rng.chance(0.25) { shape.zone = random_stencil(edit rng) }
  }

  // Under 40%, the base would be less than the minimum.
  if rng.chance(0.5) { design.thickness = rng.between(40, 200) }
  design
}

// Returns a design with more and larger shapes, so that many lie over or cut through one another.
pub fn Design.layered(seed: u64) -> Design {
  var rng = random.new(seed), shapes = List<DesignShape>()
  for _ in 0..rng.between(4, 6) {
    var shape = random_shape(edit rng, shapes)
    if rng.chance(0.6) {
      corners = [(5.0, 4.0), (21.0, 4.0), (21.0, 18.0), (5.0, 18.0)]
      shape.form = :polygon(corners.map(((x, y)) => near(edit rng, Point { x, y }, 5)))
    }

    shapes.push(shape)
  }

  Design { ..Design(seed), shapes, outline_slope: 1 }
}

pub fn pick<T: Copy>(edit rng: Rng, choices: [T]) -> T { choices[rng.below(choices.size)] }

fn random_shape(edit rng: Rng, earlier: [DesignShape]) -> DesignShape {
  parent = rng.below(earlier.size + 1)
  can_stand_on = parent < earlier.size and earlier[parent].form is not :text(_, _, _)
  DesignShape {
    name: "s{earlier.size}",
    is_raised: rng.chance(0.6),
    depth: pick(edit rng, [1000, 1000, 2000, 2500, 4000]),
    parent: if can_stand_on { parent } else { none },
    slope: pick(edit rng, [1, 6, 15, 35, 60]),
    form: random_form(edit rng),
    repeats: random_repeats(edit rng),
  }
}

fn random_stencil(edit rng: Rng) -> DesignStencil {
  loop {
    form = random_form(edit rng)
    if form is not :text(_, _, _) {
      return DesignStencil { form, repeats: random_repeats(edit rng) }
    }
  }
}

fn random_repeats(edit rng: Rng) -> List<Repeat> {
  List.filled_by(pick(edit rng, [0, 0, 1, 2]), _ => {
    Repeat { count: rng.between(1, 3), step: near(edit rng, Point { x: 0.0, y: 0.0 }, 9) }
  })
}

fn random_form(edit rng: Rng) -> Form {
  corner = near(edit rng, Point { x: 13.0, y: 11.0 }, 12)
  center = Point { x: corner.x + 0.5, y: corner.y + 0.5 }
  match rng.below(7) {
    0 | 1 => :polygon(List.filled_by(rng.between(3, 5), _ => near(edit rng, corner, 14)))
    2 | 3 => {
      far = near(edit rng, center, 20)
      to = if rng.chance(0.5) { Point { ..far, x: center.x } } else { Point { ..far, y: center.y } }
      :line(pick(edit rng, [1, 3, 5, 7]), center, to)
    }
    4 => :circle(pick(edit rng, [1, 3, 5, 7]), center)
    else => {
      letters = pick(edit rng, ["F", "L", "-", "LF"])
      :text(letters, near(edit rng, Point { x: 13.375, y: 9.375 }, 6), rng.between(-1, 2))
    }
  }
}

// Returns a point that's a whole number of pixels from another, each way.
fn near(edit rng: Rng, point: Point, reach: Int) -> Point {
  Point {
    x: point.x + F64(rng.between(-reach, reach)),
    y: point.y + F64(rng.between(-reach, reach)),
  }
}

// Writes the job file.
pub fn Design.source(self) -> Text {
  smallest_area = millimeters(@smallest_lug * @pixel * @pixel / 1000)
  narrowest = @narrowest_lug.map(width => "narrowest-lug {millimeters(width)}") else ""
  thickness = if @thickness == 100 { "" } else { "thickness {@thickness}" }
  """
    pixel {millimeters(@pixel)} base {millimeters(base)} minimum {millimeters(minimum)}
    thin {millimeters(thin)} smallest-lug {smallest_area} {narrowest}
    outline slope {@outline_slope} {points_text(@outline)}
    size 9 length {millimeters(sole_length * @pixel)} {thickness}
    {@shapes.map(shape => shape_text(shape, @shapes)).join("\n")}
    """
}

fn shape_text(shape: DesignShape, shapes: [DesignShape]) -> Text {
  var text = "{if shape.is_raised { "raised" } else { "sunken" }} {shape.name}"
  text.add(" depth {millimeters(shape.depth)}")
  if shape.parent is some(parent) { text.add(" on {shapes[parent].name}") }
  text.add(" slope {shape.slope} {form_text(shape.form, shape.repeats)}")
  if shape.zone is some(zone) { text.add(" within {form_text(zone.form, zone.repeats)}") }
  for channel in shape.channels { text.add(" less {form_text(channel.form, channel.repeats)}") }
  text
}

fn form_text(form: Form, repeats: [Repeat]) -> Text {
  var text = match form {
    :polygon(points) => "polygon {points_text(points)}"
    :line(width, from, to) => "line {width} {points_text([from, to])}"
    :circle(diameter, center) => "circle {diameter} at {points_text([center])}"
    :text(letters, center, quarter_turns) => {
      "text \"{letters}\" height 7 at {points_text([center])} turn {90 * quarter_turns}"
    }
  }

  for repeat in repeats {
    text.add(" repeat {repeat.count} by {points_text([repeat.step])}")
  }

  text
}

fn points_text(points: [Point]) -> Text { points.map(point => "{point.x},{point.y}").join(" ") }

pub fn millimeters(micrometers: Int) -> Text { (F64(micrometers) / 1000.0).to_fixed(3) }
