import ./figures { Point }

const sample = """
  pixel 0.1  base 5  minimum 2.25  thin 3  smallest-lug 12.5
  outline slope 5  0,0 10,0 10,30 0,30  # A comment runs to the end of its line.
  size 9.5 length 60
  size XL length 90.01 width 25
  raised pad depth 4 slope 10 polygon 1,1 4,1
    -2.5,6
  sunken flex depth 9 slope 20 line 2 smooth 0,15 10,15
  sunken dimple depth 2.75 slope 45 circle 3 at 5,20
  """

// Returns the mistake in the sample, once part of it has been replaced.
fn mistake_with(part: Str, replacement: Str) -> Text {
  _ = parse(sample.replace(part, replacement)) catch e { return "{e.line}: {e.message}" }
  "no mistake"
}

test "a job is read as it's written" {
  job = parse(sample)
  expect (job.pixel, job.base, job.minimum, job.thin) == (100, 5000, 2250, 3000)
  expect job.smallest_lug == 12_500_000
  expect job.sizes == [
    ShoeSize { name: "9.5", length: 60.0, width: 20.0, grid: Grid { width: 202, height: 602 } },
    ShoeSize { name: "XL", length: 90.01, width: 25.0, grid: Grid { width: 252, height: 903 } },
  ]

  expect job.shapes.map(shape => shape.name) == ["pad", "flex", "dimple"]
  expect job.shapes[0].content is :figure(:polygon(course))
    and course.points[2] == Point { x: -2.5, y: 6.0 }
  expect parse("\u{feff}" + sample.replace("\n", "\r\n")) == job
}

test "a narrowest lug may follow the smallest, and is rounded up to whole pixels" {
  expect parse(sample).lug_limits().width is none
  for (millimeters, pixels) in [("0.001", 1), ("0.3", 3), ("0.301", 4), ("65.535", 656)] {
    job = parse(sample.replace("12.5", "12.5 narrowest-lug {millimeters}"))
    expect job.lug_limits().width == pixels
  }

  for wrong in ["0", "65.536", "0.0015", "-1"] {
    expect mistake_with("12.5", "12.5 narrowest-lug {wrong}")
      == "1: expected millimeters from 0.001 to 65.535, but found `{wrong}`"
  }
}

test "a size may end with a thickness, after any width" {
  percent = each(25, 70, 100, 200)
  job = parse(sample.replace("length 60", "length 60 thickness {percent}"))
  expect job.sizes.map(size => size.thickness) == [percent, 100]
  expect parse(sample.replace("width 25", "width 25 thickness {percent}")).sizes[1]
    == ShoeSize { ..job.sizes[1], thickness: percent }
  expect mistake_with("width 25", "thickness {percent} width 25")
    == "4: a size's width comes before its thickness"
}

test "a thickness is a whole percent from 25 to 200" {
  wanted = "expected a thickness that's a whole percent from 25 to 200"
  for wrong in ["24", "201", "0", "-70", "70.5", "70%", "1e2", "99999999999999999999", "thin"] {
    expect mistake_with("width 25", "width 25 thickness {wrong}")
      == "4: {wanted}, but found `{wrong}`"
  }

  expect mistake_with("width 25", "width 25 thickness") == "5: {wanted}, but found `raised`"
  expect mistake_with(sample, "{sample.lines()[..3].join("\n")} thickness")
    == "3: {wanted}, but the file ends"
}

test "a comment ends at a carriage return, and the shapes after it are read" {
  commented = sample
    .replace("# A comment runs to the end of its line.", "")
    .replace("sunken flex", "# grooves\nsunken flex")
  expect parse(commented.replace("\n", "\r")).shapes.size == 3
}

test "a job and its line numbers are the same, however each line ends" (choices: [u8; 8]) {
  var source = ""
  for i, line in sample.lines() {
    source.add(line + [" ", "# note"][choices[i] / 3 % 2] + ["\n", "\r\n", "\r"][choices[i] % 3])
  }

  expect parse(source) == parse(sample)
  expect parse(source.replace("dimple", "pad")) fails words.Mistake { line: 8, .. }
}

test "a groove that's too deep is held at the minimum, and one that just reaches it isn't" {
  expect parse(sample).shapes.map(shape => (shape.level, shape.is_held()))
    == [(9000, false), (2250, true), (2250, false)]
}

test "a depth may be measured from an earlier shape's face" {
  expect parse(sample.replace("depth 2.75", "depth 2.75 on pad")).shapes[2].level == 6250
  on_groove = parse(sample.replace("depth 2.75", "depth 0.001 on flex")).shapes[2]
  expect (on_groove.level, on_groove.is_held()) == (2250, true)
  expect mistake_with("depth 4", "depth 4 on flex")
    == "5: expected the name of an earlier shape that isn't lettering, but found `flex`"
  expect mistake_with("circle 3 at 5,20", `text "A" height 3 at 5,20 raised dot depth 1 on dimple`)
    == "8: expected the name of an earlier shape that isn't lettering, but found `dimple`"
}

test "repeats multiply" {
  dimple = parse(sample + " repeat 2 by 3,0 repeat 2 by 1,-4").shapes[2]
  expect dimple.places.map(place => "{dimple.name_at(place)} {place.offset.x},{place.offset.y}")
    == ["dimple[1,1] 0,0", "dimple[1,2] 1,-4", "dimple[2,1] 3,0", "dimple[2,2] 4,-4"]
  expect mistake_with("5,20", "5,20 repeat 10 by 1,0 repeat 10001 by 0,1")
    == "8: expected a count from 1 to 10000, but found `10001`"
}

test "channels follow a shape's repeats, and each has its own" {
  dimple = parse("""
    {sample} repeat 2 by 3,0
    less line 1 0,0 9,9 repeat 100 by 1,0 repeat 1000 by 0,1
    less polygon 0,0 1,0 1,1
    """).shapes[2]

  expect dimple.places.size == 2
  expect dimple.channels.map(channel => channel.places.size) == [100_000, 1]
  expect mistake_with("5,20", "5,20 less circle 1 at 0,0 repeat 100001 by 0,1")
    == "8: expected a count from 1 to 100000, but found `100001`"
  expect mistake_with("5,20", "5,20 less")
    == "8: expected `polygon`, `line` or `circle`, but the file ends"
}

test "a shape may have one zone, before its channels" {
  zone = "within circle 9 at 5,20 repeat 3 by 1,0"
  dimple = parse("{sample} repeat 2 by 3,0 {zone} less circle 1 at 5,20").shapes[2]
  expect (dimple.places.size, dimple.zone?.places.size, dimple.channels.size) == (2, 3, 1)
  for before in [zone, "less circle 1 at 5,20"] {
    expect mistake_with("at 5,20", "at 5,20 {before} {zone}")
      == "8: expected `raised` or `sunken`, but found `within`"
  }
}

test "lettering can't have a zone or a channel, or be one" {
  keyword = each("within", "less")
  mark = `text "A" height 3 at 5,20 turn 9 repeat 2 by 0,4`
  expect mistake_with("circle 3 at 5,20", "{mark} {keyword} circle 3 at 5,20")
    == "8: lettering can't have a zone or a channel"
  expect mistake_with("5,20", "5,20 {keyword} {mark}")
    == "8: lettering can't be a zone or a channel"
}

test "lettering may have spaces and the size's name, but only what the font has" {
  job = parse(sample + ` raised mark depth 1 slope 9 text "EU {size}" height 4 at 1,2 turn -90`)
  :lettering(mark) = job.shapes[3].content else panic("it isn't lettering")
  expect (mark.text_for(job.sizes[0]), mark.height, mark.turn) == ("EU 9.5", 4.0, -90.0)
  expect mistake_with("circle 3", `text "NO #1"`)
    == "8: lettering has only capitals, digits, spaces and . - + /, and not `#`"
  expect mistake_with("circle 3", `text "OPEN`) == "8: a quote isn't closed"
  expect mistake_with("circle 3", `text ""`) == "8: expected some text in quotes, but found `\"\"`"
}

test "a mistake says where and what it is" {
  expect mistake_with(sample, "") == "1: expected `pixel`, but the file ends"
  expect mistake_with("pixel 0.1", "pixel 0")
    == "1: expected millimeters from 0.001 to 65.535, but found `0`"
  expect mistake_with("2.25", "2.2501")
    == "1: expected millimeters from 0.001 to 65.535, but found `2.2501`"
  expect mistake_with("2.25", "5.001") == "1: the minimum is more than the base"
  expect mistake_with("10,0 10,30", "0,1") == "2: the outline needs both a length and a width"
  expect mistake_with("XL", "9.5") == "4: size 9.5 is listed twice"
  expect mistake_with("XL", "../A")
    == "4: expected a size's name, of capitals, digits, . and -, but found `../A`"
  expect mistake_with("90.01", "3999.8") == "no mistake"
  expect mistake_with("90.01", "3999.81") == "4: size XL needs an image of over 40000 pixels a side"
  expect mistake_with("depth 4", "depth 60.535") == "no mistake"
  expect mistake_with("depth 4", "depth 60.536") == "5: pad makes the sole over 65.535 mm thick"
  expect mistake_with("slope 10", "slope 0")
    == "5: expected a slope from 0.1 to 89 degrees, but found `0`"
  expect mistake_with("-2.5,6", "") == "7: expected a point such as 12.5,40, but found `sunken`"
  expect mistake_with("-2.5,6", "nan,6") == "6: expected a point such as 12.5,40, but found `nan,6`"
  expect mistake_with("line 2", "line -2") == "7: expected a length above 0, but found `-2`"
  expect mistake_with("dimple", "pad") == "8: there's already a shape named pad"
}

test "a damaged job is read or refused, without a panic" (position: u16, new_text: Text) {
  at = Int(position) % sample.size
  _ = mistake_with(sample, sample[..at] + new_text + sample[at + 1..])
}
