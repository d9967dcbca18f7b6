// Block capitals drawn with one round pen, which suits a mold: no stroke is thinner than another.
import ./figures { Point }

// Each glyph is strokes on a grid that's 4 wide and 6 high. A stroke is a run of points, and a
// point is two digits: x, and then y upward.
table strokes_of(character: Char) -> Str? {
  ' '  => ""
  'A'  => "0004264440 0242"
  'B'  => "00063645443303 3342413000"
  'C'  => "4536160501103041"
  'D'  => "00062644422000"
  'E'  => "46060040 0333"
  'F'  => "460600 0333"
  'G'  => "45361605011030414323"
  'H'  => "0006 4046 0343"
  'I'  => "1636 2620 1030"
  'J'  => "4641301001"
  'K'  => "0006 461303 1340"
  'L'  => "060040"
  'M'  => "0006234640"
  'N'  => "00064046"
  'O'  => "100105163645413010"
  'P'  => "00063645443303"
  'Q'  => "10010516364542 422010 2240"
  'R'  => "00063645443303 2340"
  'S'  => "453616050413334241301001"
  'T'  => "0646 2620"
  'U'  => "060110304146"
  'V'  => "062046"
  'W'  => "0600234046"
  'X'  => "0046 0640"
  'Y'  => "062346 2320"
  'Z'  => "06460040"
  '0'  => "100105163645413010 2323"
  '1'  => "152620 1030"
  '2'  => "05163645440040"
  '3'  => "05163645443323 334241301001"
  '4'  => "30360242"
  '5'  => "460604344341301001"
  '6'  => "36260401103041423303"
  '7'  => "064610"
  '8'  => "130405163645443313 1302011030414233"
  '9'  => "10204245361605041343"
  '.'  => "2020"
  '-'  => "1333"
  '+'  => "0343 2125"
  '/'  => "0046"
  else => none
}

pub fn can_draw(character: Char) -> Bool { strokes_of(character) is not none }

// In the grid's units. The pen is 1 wide, so it adds a half all around a glyph.
const glyph_width = 4.0
const glyph_height = 6.0
const advance = 6.5

// Returns the fewest pixels high that the text can be, without a part of it falling between their
// centers. A pen that's one pixel wide can't lose a stroke, but it has to be wider to keep a dot.
pub fn least_height(text: Str) -> F64 {
  has_dot = text.chars.any(character => strokes(character).words().any(stroke => is_dot(stroke)))
  (glyph_height + 1.0) * if has_dot { 2.0 } else { 1.0 }
}

fn is_dot(stroke: Str) -> Bool { stroke[..2] == stroke[2..] }

fn strokes(character: Char) -> Str {
  strokes_of(character) else panic("the parser accepts only what the font can draw")
}

// Returns loops to fill for a line of text that's centered on the origin, and `height` high over
// all.
pub fn loops(text: Str, height: F64, tolerance: F64) -> List<List<Point>> {
  unit = height / (glyph_height + 1.0)
  characters = text.char_list()
  left = -(F64(characters.size - 1) * advance + glyph_width) / 2.0
  var all = List<List<Point>>()
  for i, character in characters {
    corner = Point { x: left + F64(i) * advance, y: -glyph_height / 2.0 }
    for stroke in strokes(character).words() {
      points = stroke.bytes.chunks(2).map(digits => {
        corner.plus(Point { x: F64(digits[0] - '0'), y: F64(digits[1] - '0') }).times(unit)
      })

      all.append(figures.wide_line(points, unit, tolerance))
    }
  }

  all
}
