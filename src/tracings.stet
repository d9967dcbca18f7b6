// Finds the pixels that a shape covers in one size, before anything trims it.
import parallel
import ./blanks { Blank }
import ./figures { Point }
import ./font
import ./grading { Grading, Undrawable }
import ./jobs { Foot, Lettering, Place, Shape, ShoeSize }
import ./lettering
import ./raster { Vertex }
import ./region { Region }

// Lettering has different pixels on each foot. The left's are from before that sole is mirrored.
pub type Tracing = figure(Copies) | lettering(right: Region, left: Region)

// A figure at each of its places.
pub type Copies {
  pub readonly faces: List<Region>,
  pub readonly grading: Grading,
  loops: List<List<Point>>,
  places: [Place],
}

// Returns where one copy's corners are on the grid.
pub fn Copies.vertices(self, index: Size) -> List<List<Vertex>> {
  @grading.vertices(@loops, @places[index].offset) catch _ {
    panic("its face was filled from these")
  }
}

// Where one copy of some lettering belongs in a finished sole's image. It has no face if it runs
// off the image, or is so fine that a stroke or a dot could be lost.
pub data Inscription { name: Text, foot: Foot, level: u16, face: Region? }

// Each copy of any lettering is also added to the inscriptions.
pub fn Tracing.new(shape: Shape, blank: Blank, edit inscriptions: List<Inscription>) -> Tracing {
  from shape
  claim if succeeds { result.is_of(shape, blank) }

  match shape.content {
    :figure(figure) => {
      loops = figure.loops(blank.grading.tolerance())
      faces = faces_of(shape, loops, blank.grading)
      :figure(Copies { faces, loops, places: shape.places, grading: blank.grading })
    }
    :lettering(text) => {
      right = inscribe(shape, text, :right, blank, edit inscriptions)
      left = inscribe(shape, text, :left, blank, edit inscriptions)
      :lettering(right, left)
    }
  }
}

pub spec fn Tracing.is_of(self, shape: Shape, blank: Blank) -> Bool {
  match self {
    :figure(copies) => shape.content is :figure(figure)
      and faces_of(shape, figure.loops(blank.grading.tolerance()), blank.grading) returns faces
      and copies.faces == faces
    :lettering(right, left) => shape.content is :lettering(_) and every x: Int, y: Int {
      right.has(x, y) == is_inked(shape, :right, blank.size, blank.grading, x, y)
        and left.has(x, y) == is_inked(shape, :left, blank.size, blank.grading, x, y)
    }
  }
}

// The shape is lettering, and some copy of it covers the pixel on this foot.
pub spec fn is_inked(
  shape: Shape,
  foot: Foot,
  size: ShoeSize,
  grading: Grading,
  x: Int,
  y: Int,
) -> Bool {
  :lettering(text) = shape.content else return false
  tolerance = grading.tolerance()
  lettering.loops(text, size, foot, tolerance) returns _
    and faces_of(shape, lettering.loops(text, size, foot, tolerance), grading) returns faces
    and any face in faces { face.has(x, y) }
}

// Returns the pixels of some lettering on one foot, and lists each copy of it.
fn inscribe(
  shape: Shape,
  text: Lettering,
  foot: Foot,
  blank: Blank,
  edit inscriptions: List<Inscription>,
) -> Region {
  proved require shape.content is :lettering(own) and identical(own, text)
  claim if succeeds {
    every x: Int, y: Int {
      result.has(x, y) == is_inked(shape, foot, blank.size, blank.grading, x, y)
    }
  }

  size = blank.size
  grading = blank.grading
  loops = lettering.loops(text, size, foot, grading.tolerance())
  faces = faces_of(shape, loops, grading)
  is_too_fine = grading.fewest_pixels(text.height) < font.least_height(text.text_for(size))
  for i, place in shape.places {
    fits = grading.holds(loops, place.offset) catch _ {
      fail Undrawable.too_far(shape.name_at(place))
    }

    face = if foot is :left { faces[i].mirrored(size.grid) } else { copy faces[i] }
    inscriptions.push(Inscription {
      name: shape.name_at(place),
      foot,
      level: shape.level,
      face: if fits and not is_too_fine and face.area() > 0 { face } else { none },
    })
  }

  Region.union(faces)
}

// Returns the face of each copy of the shape. Lettering gets no added pixels, which could join its
// strokes. If it's too fine, it's listed instead.
pub fn faces_of(shape: Shape, loops: [List<Point>], grading: Grading) -> List<Region> {
  claim if succeeds { result.size == shape.places.size }

  parallel.map(shape.places, place => {
    match shape.content {
      :figure(_) => grading.fill_unbroken(loops, place.offset)
      :lettering(_) => grading.fill(loops, place.offset)
    } catch _ {
      fail Undrawable.too_far(shape.name_at(place))
    }
  })
}
