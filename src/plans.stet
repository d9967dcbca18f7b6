// Works out which pixels each shape of a job covers in one size.
import parallel
import ./grading { Grading }
import ./jobs { Direction, Job, Shape, ShoeSize }
import ./lugs
import ./region { Grid, Region }
import ./slab { Slab }
import ./walls { Steps }

// A flat face to raise or sink to a level, and the slope of the walls around it.
pub data Layer { direction: Direction, level: u16, steps: Steps, face: Region }

pub data Plan {
  grid: Grid,
  layers: List<Layer>,  // one for each shape, in order

  // Its face is everything outside the outline. Sinking that to the plain sole's thickness gives a
  // sloping wall to whatever the outline cuts through.
  edge: Layer,
  removed: List<RemovedLug>,
}

// `remains` is the piece of the lug's top that was too small, which may be nothing at all.
pub data RemovedLug { name: Text, remains: Region }

// A job that reads correctly, but can't be drawn in some size.
pub type Undrawable = too_far(Text) | no_sole

Undrawable is Shown {
  fn text(self) -> Text {
    match self {
      :too_far(name) => "{name} reaches too far from the sole"
      :no_sole => "the outline covers no pixels"
    }
  }
}

pub fn Plan.new(job: Job, size: ShoeSize) -> Plan {
  grading = Grading(job, size)
  inside = grading.fill([job.outline.points]) catch _ { fail Undrawable.too_far("the outline") }
  if inside.spans.is_empty() { fail Undrawable.no_sole }
  edge = Layer {
    direction: :sunken,
    level: job.base,
    steps: Steps(job.outline.slope, job.pixel),
    face: inside.complement(size.grid),
  }

  var plan = Plan { grid: size.grid, layers: [], edge, removed: [] }
  rooms = rooms_by_level(job, plan.edge, inside, size.grid)
  for shape in job.shapes {
    room = rooms.get(shape.level) else panic("every shape's level has a room")
    faces = faces_of(shape, grading)
    face = match shape.direction {
      :raised => plan.trim_lugs(shape, faces, room, job.smallest_lug_pixels())
      :sunken => Region.union(faces).intersection(room)
    }

    steps = Steps(shape.slope, job.pixel)
    plan.layers.push(Layer { direction: shape.direction, level: shape.level, steps, face })
  }

  plan
}

// Returns where a face at each shape's level fits: inside the outline, and clear of the edge's
// wall.
fn rooms_by_level(job: Job, edge: Layer, inside: Region, grid: Grid) -> Map<u16, Region> {
  levels = Set.of(job.shapes.map(shape => shape.level)).keys()
  var thickest = Slab(grid, max(levels.max() else job.base, job.base), job.base)
  thickest.sink(edge.face, edge.level, edge.steps)
  Map.of_pairs(parallel.map(levels, level => {
    (level, Region.with_values(thickest.rows, level, 65_535).intersection(inside))
  }))
}

// Returns the tops of the shape's lugs that are kept, and lists the rest.
fn Plan.trim_lugs(edit self, shape: Shape, tops: [Region], room: Region, smallest: Int) -> Region {
  var kept = List<Region>()
  for i, trimmed in parallel.map(tops, top => lugs.trim(top, room, smallest)) {
    kept.extend(trimmed.kept)
    for remains in trimmed.removed {
      @removed.push(RemovedLug { name: shape.name_at(shape.places[i]), remains })
    }
  }

  Region.union(kept)
}

// Returns the face of each copy of the shape.
fn faces_of(shape: Shape, grading: Grading) -> List<Region> {
  loops = shape.figure.loops(grading.tolerance())
  parallel.map(shape.places, place => {
    grading.fill(loops, place.offset) catch _ { fail Undrawable.too_far(shape.name_at(place)) }
  })
}
