// What a job asks for: one design of a right sole, seen from below, and the sizes to make it in.
import ./figures { Bounds, Figure, Point }
import ./lugs { Limits }
import ./region { Grid }
import ./walls { Slope }

// A thickness, or the side of a pixel. 0 is kept for where there's no rubber.
pub type Micrometers = u16 where it >= 1

pub data Job {
  pixel: Micrometers,
  base: Micrometers,     // the plain sole's thickness
  minimum: Micrometers,  // what grooves must leave
  thin: Micrometers,     // anything thinner is a thin spot
  smallest_lug: Int,     // in square micrometers
  narrowest_lug: Micrometers?,
  outline: Outline,
  sizes: List<ShoeSize>,
  shapes: List<Shape>,
} where minimum <= base

// Returns what a trimmed lug's top needs, rounded up to whole pixels.
pub fn Job.lug_limits(self) -> Limits {
  claim (result.width is none) == (@narrowest_lug is none)
  claim if result.width is some(pixels) and @narrowest_lug is some(narrowest) {
    (pixels - 1) * @pixel < narrowest <= pixels * @pixel
  }

  Limits {
    area: @smallest_lug.ceil_div(Int(@pixel) * @pixel),
    width: @narrowest_lug.map(width => Int(width).ceil_div(@pixel)),
  }
}

// No part of a sole can be thicker than this.
pub fn Job.thickest(self) -> u16 {
  claim result >= @base and every shape in @shapes { result >= shape.level }

  max(@shapes.map(shape => shape.level).max() else @base, @base)
}

// Returns the level that a shape's depth is measured from, given what it's on.
pub fn Job.level_under(self, parent: Size?) -> u16 {
  if parent is some(index) { @shapes[index].level } else { @base }
}

pub data Outline { points: List<Point>, bounds: Bounds, slope: Slope }

// How thick a size is, compared with the design.
pub type Percent = Int where 25 <= it <= 200

// The length and width are the outline's, in millimeters.
pub data ShoeSize { name: Text, length: F64, width: F64, thickness: Percent = 100, grid: Grid }

pub fn ShoeSize.has_own_thickness(self) -> Bool { @thickness != 100 }

pub type Foot = right | left

pub type Direction = raised | sunken

// In micrometers. A groove may ask for far more than there is to cut.
pub type Depth = Int where it >= 1

pub data Shape {
  name: Text,
  direction: Direction,
  asked_depth: Depth,
  level: u16,     // the sole's thickness at the shape's face
  from: u16,      // the level that its depth is measured from
  parent: Size?,  // the earlier shape that its depth is measured from, which isn't lettering
  slope: Slope,
  content: Content,
  places: List<Place>,
  zone: Stencil?,
  channels: List<Stencil>,
}

// Returns the depth that it really gets, which is less than was asked if it's held.
pub fn Shape.depth(self) -> u16 { max(@level, @from) - min(@level, @from) }

// Returns the earlier shape that it's raised on. A groove needs nothing to stand on.
pub fn Shape.stands_on(self) -> Size? {
  if @direction is :raised { @parent } else { none }
}

// Returns whether the minimum thickness keeps it from its full depth.
pub fn Shape.is_held(self) -> Bool { @depth() < @asked_depth }

// A zone or a channel: the pixels that any copy of a figure covers.
pub data Stencil { figure: Figure, places: List<Place> }

pub type Content = figure(Figure) | lettering(Lettering)

// {size} in the text stands for the size's name. `turn` is in degrees, counterclockwise.
pub data Lettering { text: Text, height: F64, center: Point, turn: F64 }

pub fn Lettering.text_for(self, size: ShoeSize) -> Text { @text.replace(`{size}`, size.name) }

// Where one copy of a shape goes. `numbers` counts from 1 along each of the shape's repeats.
pub data Place { offset: Point = Point { x: 0.0, y: 0.0 }, numbers: List<Int> = [] }

// Returns `count` copies of each place, `step` apart.
pub fn repeated(places: [Place], count: Int, step: Point) -> List<Place> {
  places.flat_map(place => {
    List.filled_by(count, i => {
      Place { offset: place.offset.plus(step.times(F64(i))), numbers: place.numbers + [i + 1] }
    })
  })
}

// Names one copy, as in stud[2,5].
pub fn Shape.name_at(self, place: Place) -> Text {
  if place.numbers.is_empty() { return @name }
  "{@name}[{place.numbers.map(number => "{number}").join(",")}]"
}

// Returns the level of a face that's `depth` from a surface, or none if that's too thick.
pub fn face_level(direction: Direction, from: u16, depth: Depth, minimum: u16) -> u16? {
  match direction {
    :raised => u16.of(try depth.checked_add(from))
    :sunken => groove_floor(from, depth, minimum)
  }
}

// Returns the thickness that's left under a groove which is cut from a surface at `from`.
fn groove_floor(from: u16, depth: Int, minimum: u16) -> u16 {
  require depth >= 0
  claim result >= minimum
  claim result == max(Int(from) - depth, Int(minimum))

  if Int(from) - depth < minimum { minimum } else { u16(Int(from) - depth) }
}
