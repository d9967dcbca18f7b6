// Works out which pixels each shape of a job covers in one size.
import parallel
import ./figures { Point }
import ./font
import ./grading { Grading }
import ./jobs { Direction, Foot, Job, Lettering, Shape, ShoeSize }
import ./lettering
import ./lugs
import ./region { Grid, Region }
import ./slab { Slab }
import ./walls { Steps }

// A flat face to raise or sink to a level, and the slope of the walls around it.
pub data Layer {
  direction: Direction,
  level: u16,
  steps: Steps,
  face: Region,
  left_face: Region? = none,  // Only lettering has one. It's drawn before the left is mirrored.
}

pub spec fn Layer.face_on(self, foot: Foot) -> Region {
  if foot is :left and @left_face is some(backward) { backward } else { @face }
}

pub data Plan {
  grid: Grid,
  layers: List<Layer> = [],  // one for each shape, in order

  // Its face is everything outside the outline. Sinking that to the plain sole's thickness gives a
  // sloping wall to whatever the outline cuts through.
  edge: Layer,
  removed: List<RemovedLug> = [],
  inscriptions: List<Inscription> = [],
}

// `remains` is the piece of the lug's top that was too small, which may be nothing at all.
pub data RemovedLug { name: Text, remains: Region }

// Where one copy of some lettering belongs in a finished sole's image. It has no face if it runs
// off the image, or is so fine that a stroke or a dot could be lost.
pub data Inscription { name: Text, foot: Foot, level: u16, face: Region? }

// A job that reads correctly, but can't be drawn in some size.
pub type Undrawable = too_far(Text) | no_sole

Undrawable is Shown {
  fn text(self) -> Text {
    match self {
      :too_far(name) => "{name} reaches too far from the sole"
      :no_sole => "the outline covers no pixels"
    }
  }
}

pub fn Plan.new(job: Job, size: ShoeSize) -> Plan {
  grading = Grading(job, size)
  inside = grading.fill([job.outline.points]) catch _ { fail Undrawable.too_far("the outline") }
  if inside.spans.is_empty() { fail Undrawable.no_sole }
  edge = Layer {
    direction: :sunken,
    level: job.base,
    steps: Steps(job.outline.slope, job.pixel),
    face: inside.complement(size.grid),
  }

  var plan = Plan { grid: size.grid, edge }
  rooms = rooms_by_level(job, plan.edge, inside, size.grid)
  for shape in job.shapes {
    inset = rooms.get(shape.level) else panic("every shape's level has a room")

    // What stands on another shape can't overhang it, or stay as a spike once it has been removed.
    room = if shape.direction is :raised and shape.parent is some(parent) {
      plan.layers[parent].face.intersection(inset)
    } else {
      copy inset
    }

    steps = Steps(shape.slope, job.pixel)
    var layer = Layer {
      direction: shape.direction,
      level: shape.level,
      steps,
      face: Region.empty(),
    }

    match shape.content {
      :figure(figure) => {
        faces = faces_of(shape, figure.loops(grading.tolerance()), grading)
        layer.face = match shape.direction {
          :raised => plan.trim_lugs(shape, faces, room, job.smallest_lug_pixels())
          :sunken => Region.union(faces).intersection(room)
        }
      }
      :lettering(text) => {
        layer.face = plan.inscribe(shape, text, size, :right, grading).intersection(room)
        layer.left_face = plan.inscribe(shape, text, size, :left, grading).intersection(room)
      }
    }

    plan.layers.push(layer)
  }

  plan
}

// Returns where a face at each shape's level fits: inside the outline, and clear of the edge's
// wall.
fn rooms_by_level(job: Job, edge: Layer, inside: Region, grid: Grid) -> Map<u16, Region> {
  levels = Set.of(job.shapes.map(shape => shape.level)).keys()
  var thickest = Slab(grid, job.thickest(), job.base)
  thickest.sink(edge.face, edge.level, edge.steps)
  Map.of_pairs(parallel.map(levels, level => {
    (level, Region.with_values(thickest.rows, level, 65_535).intersection(inside))
  }))
}

// Returns the tops of the shape's lugs that are kept, and lists the rest.
fn Plan.trim_lugs(edit self, shape: Shape, tops: [Region], room: Region, smallest: Int) -> Region {
  var kept = List<Region>()
  for i, trimmed in parallel.map(tops, top => lugs.trim(top, room, smallest)) {
    kept.extend(trimmed.kept)
    for remains in trimmed.removed {
      @removed.push(RemovedLug { name: shape.name_at(shape.places[i]), remains })
    }
  }

  Region.union(kept)
}

// Returns the face of some lettering on one foot, and lists each copy of it.
fn Plan.inscribe(
  edit self,
  shape: Shape,
  text: Lettering,
  size: ShoeSize,
  foot: Foot,
  grading: Grading,
) -> Region {
  loops = lettering.loops(text, size, foot, grading.tolerance())
  faces = faces_of(shape, loops, grading)
  is_too_fine = grading.fewest_pixels(text.height) < font.least_height(text.text_for(size))
  for i, place in shape.places {
    fits = grading.holds(loops, place.offset) catch _ {
      fail Undrawable.too_far(shape.name_at(place))
    }

    face = if foot is :left { faces[i].mirrored(@grid) } else { copy faces[i] }
    @inscriptions.push(Inscription {
      name: shape.name_at(place),
      foot,
      level: shape.level,
      face: if fits and not is_too_fine and face.area() > 0 { face } else { none },
    })
  }

  Region.union(faces)
}

// Returns the face of each copy of the shape.
fn faces_of(shape: Shape, loops: [List<Point>], grading: Grading) -> List<Region> {
  parallel.map(shape.places, place => {
    grading.fill(loops, place.offset) catch _ { fail Undrawable.too_far(shape.name_at(place)) }
  })
}
