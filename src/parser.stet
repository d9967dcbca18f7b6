// Reads a job file. README.md describes the format.
import ./figures { Bounds, Course, Figure }
import ./font
import ./jobs {
  Content, Direction, Job, Lettering, Micrometers, Outline, Percent, Place, Shape, ShoeSize,
  Stencil,
}
import ./region { Grid, Position, max_side }
import ./walls { Slope }
import ./words { Words }

pub fn parse(source: Str) -> Job {
  var words = Words.of(source)
  pixel = setting(edit words, "pixel")
  base = setting(edit words, "base")
  minimum = setting(edit words, "minimum")
  if minimum > base { fail words.mistake("the minimum is more than the base") }
  thin = setting(edit words, "thin")
  words.keyword("smallest-lug")
  area = words.thousandths("an area, to at most three places", 0, Int.max_value() / 1000)
  narrowest_lug = if words.accept("narrowest-lug") { parse_millimeters(edit words) } else { none }
  outline = parse_outline(edit words)

  var job = Job {
    pixel,
    base,
    minimum,
    thin,
    smallest_lug: area * 1000,
    narrowest_lug,
    outline,
    sizes: [],
    shapes: [],
  }

  words.keyword("size")
  job.sizes.push(parse_size(edit words, job))
  while words.accept("size") { job.sizes.push(parse_size(edit words, job)) }
  var positions = Map<Text, Size>()
  while not words.is_finished() {
    shape = parse_shape(edit words, job, positions)
    positions[shape.name] = job.shapes.size
    job.shapes.push(shape)
  }

  job
}

fn setting(edit words: Words, name: Str) -> Micrometers {
  words.keyword(name)
  parse_millimeters(edit words)
}

fn parse_millimeters(edit words: Words) -> Micrometers {
  u16(words.thousandths("millimeters from 0.001 to 65.535", 1, 65_535))
}

fn parse_slope(edit words: Words) -> Slope {
  words.keyword("slope")
  words.value("a slope from 0.1 to 89 degrees", text => Slope.of(try text.to_float()))
}

fn parse_course(edit words: Words, at_least: Int) -> Course {
  is_smooth = words.accept("smooth")
  Course { points: words.points(at_least), is_smooth }
}

fn parse_outline(edit words: Words) -> Outline {
  words.keyword("outline")
  slope = parse_slope(edit words)
  course = parse_course(edit words, 3)

  // This is within a tenth of a pixel in the largest image.
  rough = Bounds.of(course.points)
  points = course.flattened(true, max(rough.length(), rough.width()) / F64(10 * max_side))
  bounds = Bounds.of(points)
  if not (bounds.length() > 0.0 and bounds.width() > 0.0) {
    fail words.mistake("the outline needs both a length and a width")
  }

  Outline { points, bounds, slope }
}

// A size's name goes into file names, where some disks ignore case, and into lettering.
const size_name_characters = ascii_set_where(c => c is 'A'..='Z' | '0'..='9' | '.' | '-')

fn parse_size(edit words: Words, job: Job) -> ShoeSize {
  name = words.value("a size's name, of capitals, digits, . and -", text => {
    if text.skip(0, size_name_characters) == text.size { Text(text) } else { none }
  })

  if job.sizes.any(size => size.name == name) { fail words.mistake("size {name} is listed twice") }
  words.keyword("length")
  length = words.length()
  drawn = job.outline.bounds
  width = if words.accept("width") {
    words.length()
  } else {
    drawn.width() * length / drawn.length()
  }

  (some(columns), some(rows)) = (image_side(width, job.pixel), image_side(length, job.pixel))
    else fail words.mistake("size {name} needs an image of over {max_side} pixels a side")

  thickness = parse_thickness(edit words)
  ShoeSize { name, length, width, thickness, grid: Grid { width: columns, height: rows } }
}

fn parse_thickness(edit words: Words) -> Percent {
  if not words.accept("thickness") { return 100 }
  percent = words.value("a thickness that's a whole percent from 25 to 200", text => {
    Percent.of(try text.to_int())
  })

  if words.accept("width") {
    fail words.mistake("a size's width comes before its thickness")
  }

  percent
}

// An image has a blank pixel on each side of the sole, from which the outline's slope is measured.
fn image_side(millimeters: F64, pixel: Micrometers) -> Position? {
  micrometers = try (millimeters * 1000.0).round().to_int(0, max_side * Int(pixel))
  Position.of(micrometers.ceil_div(pixel) + 2)
}

// `positions` finds each of the job's shapes by its name.
fn parse_shape(edit words: Words, job: Job, positions: Map<Text, Size>) -> Shape {
  direction = words.value("`raised` or `sunken`", text => Direction.from_name(text))
  name = words.value("a name that begins with a letter", text => {
    is_name = text[0].is_letter() and not text.chars.any(c => c.is_unsafe_to_print())
    if is_name { Text(text) } else { none }
  })

  if positions.has(name) { fail words.mistake("there's already a shape named {name}") }

  words.keyword("depth")
  asked_depth =
    words.thousandths("a depth above 0, to at most three places", 1, Int.max_value() / 2)
  parent = parse_parent(edit words, job, positions)
  from = job.level_under(parent)
  level = jobs.face_level(direction, from, asked_depth, job.minimum)
    else fail words.mistake("{name} makes the sole over 65.535 mm thick")

  slope = parse_slope(edit words)
  content: Content = if words.accept("text") {
    :lettering(parse_lettering(edit words))
  } else {
    :figure(parse_figure(edit words, "`polygon`, `line`, `circle` or `text`"))
  }

  places = parse_repeats(edit words)
  zone = if words.accept("within") { parse_stencil(edit words, content) } else { none }
  var channels = List<Stencil>()
  while words.accept("less") { channels.push(parse_stencil(edit words, content)) }
  Shape {
    name,
    direction,
    asked_depth,
    level,
    from,
    parent,
    slope,
    content,
    places,
    zone,
    channels,
  }
}

// `owner` is what the shape that it belongs to draws.
fn parse_stencil(edit words: Words, owner: Content) -> Stencil {
  if owner is :lettering(_) {
    fail words.mistake("lettering can't have a zone or a channel")
  }

  if words.accept("text") { fail words.mistake("lettering can't be a zone or a channel") }
  figure = parse_figure(edit words, "`polygon`, `line` or `circle`")
  Stencil { figure, places: parse_repeats(edit words) }
}

// Lettering differs between the feet, so a shape that stood on it would break the mirror.
fn parse_parent(edit words: Words, job: Job, positions: Map<Text, Size>) -> Size? {
  if not words.accept("on") { return none }
  words.value("the name of an earlier shape that isn't lettering", text => {
    at = try positions.get(text)
    if job.shapes[at].content is :figure(_) { at } else { none }
  })
}

// This stops a slip in a count from filling the memory. It's several for each square millimeter.
const max_copies = 100_000

fn parse_repeats(edit words: Words) -> List<Place> {
  var places: List<Place> = [Place {}]
  while words.accept("repeat") {
    most = max_copies / places.size
    count = words.value("a count from 1 to {most}", text => {
      number = try text.to_int()
      if 1 <= number <= most { number } else { none }
    })

    words.keyword("by")
    places = jobs.repeated(places, count, words.point())
  }

  places
}

// `choices` words what may come next, in case none of it does.
fn parse_figure(edit words: Words, choices: Str) -> Figure {
  if words.accept("polygon") { return :polygon(parse_course(edit words, 3)) }
  if words.accept("line") {
    width = words.length()
    return :line(width, parse_course(edit words, 2))
  }

  if not words.accept("circle") { fail words.expected(choices) }
  diameter = words.length()
  words.keyword("at")
  :circle(diameter, words.point())
}

fn parse_lettering(edit words: Words) -> Lettering {
  text = words.value("some text in quotes", word => {
    quoted = try (try word.strip_prefix("\"")).strip_suffix("\"")
    if quoted.is_blank() { none } else { Text(quoted) }
  })

  if text.replace(`{size}`, "").chars.first_where(c => not font.can_draw(c)) is some(missing) {
    fail words.mistake(
      "lettering has only capitals, digits, spaces and . - + /, and not `{missing}`"
    )
  }

  words.keyword("height")
  height = words.length()
  words.keyword("at")
  center = words.point()
  turn = if words.accept("turn") { words.value("an angle", word => word.to_float()) } else { 0.0 }
  Lettering { text, height, center, turn }
}
