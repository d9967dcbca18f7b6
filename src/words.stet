// Splits a job file into words, and reads them as the numbers and points that the job is made of.
import ./figures { Point }

// A mistake in a job file.
pub data Mistake { line: Int, message: Text }

data Word { text: Str, line: Int }

pub type Words { words: List<Word>, position: Size = 0 }

const space = ascii_set(" \t")
const word_end = ascii_set(" \t#")

// A # begins a comment, and line breaks count as spaces. Text in quotes is one word, with its
// quotes.
pub fn Words.of(source: Str) -> Words {
  var words = List<Word>()
  lines = source.trim_prefix("\u{feff}").lines().flat_map(line => line.split('\r').list())
  for index, line in lines {
    var at = line.skip(0, space)
    while at < line.size and line[at] != '#' {
      end = at + (word_size(line[at..])
        else fail Mistake { line: index + 1, message: "a quote isn't closed" })
      words.push(Word { text: line[at..end], line: index + 1 })
      at = line.skip(end, space)
    }
  }

  Words { words }
}

fn word_size(rest: Str) -> Int? {
  if rest.starts_with("\"") {
    (try rest[1..].find('"')) + 2
  } else {
    rest.find_in(word_end) else rest.size
  }
}

pub fn Words.is_finished(self) -> Bool { @position >= @words.size }

// Returns a mistake at the word that was read last.
pub fn Words.mistake(self, message: Str) -> Mistake {
  Mistake { line: @words.get(@position - 1)?.line else 1, message }
}

// Returns the mistake that the next word isn't `what`.
pub fn Words.expected(self, what: Str) -> Mistake {
  word = @words.get(@position) else return @mistake("expected {what}, but the file ends")
  Mistake { line: word.line, message: "expected {what}, but found `{word.text}`" }
}

// Reads the next word if it's this one.
pub fn Words.accept(edit self, keyword: Str) -> Bool {
  is_next = @words.get(@position)?.text == keyword
  if is_next { @position += 1 }
  is_next
}

pub fn Words.keyword(edit self, keyword: Str) {
  if not @accept(keyword) { fail @expected("`{keyword}`") }
}

// Reads the next word, which is a mistake unless `parse` accepts it.
pub fn Words.value<T: Owned>(edit self, what: Str, parse: fn(Str) -> T?) -> T {
  word = @words.get(@position) else fail @expected(what)
  parsed = parse(word.text) else fail @expected(what)
  @position += 1
  parsed
}

type ThreePlaces = Decimal(3)

// Reads a number with up to three decimal places exactly, as a count of thousandths.
pub fn Words.thousandths(edit self, what: Str, low: Int, high: Int) -> Int {
  @value(what, text => {
    units = (try ThreePlaces.read(text)).units
    if low <= units <= high { units } else { none }
  })
}

pub fn Words.length(edit self) -> F64 {
  @value("a length above 0", text => {
    length = try text.to_float()
    if length > 0.0 { length } else { none }
  })
}

pub fn Words.point(edit self) -> Point {
  @value("a point such as 12.5,40", text => {
    (x, y) = text.cut(',')
    Point { x: try x.to_float(), y: try (try y).to_float() }
  })
}

// Reads points for as long as the words have commas.
pub fn Words.points(edit self, at_least: Int) -> List<Point> {
  var points = List<Point>()
  while points.size < at_least or (@words.get(@position) is some(word) and word.text.has(',')) {
    points.push(@point())
  }

  points
}
