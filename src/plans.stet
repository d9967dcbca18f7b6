// Works out which pixels each shape of a job covers in one size.
import parallel
import ./grading { Grading }
import ./jobs { Direction, Job, Shape, ShoeSize }
import ./region { Grid, Region }
import ./walls { Steps }

// A flat face to raise or sink to a level, and the slope of the walls around it.
pub data Layer { direction: Direction, level: u16, steps: Steps, face: Region }

pub data Plan {
  grid: Grid,
  layers: List<Layer>,  // one for each shape, in order

  // Its face is everything outside the outline. Sinking that to the plain sole's thickness gives a
  // sloping wall to whatever the outline cuts through.
  edge: Layer,
}

// A job that reads correctly, but can't be drawn in some size.
pub type Undrawable = too_far(Text) | no_sole

Undrawable is Shown {
  fn text(self) -> Text {
    match self {
      :too_far(name) => "{name} reaches too far from the sole"
      :no_sole => "the outline covers no pixels"
    }
  }
}

pub fn Plan.new(job: Job, size: ShoeSize) -> Plan {
  grading = Grading(job, size)
  inside = grading.fill([job.outline.points]) catch _ { fail Undrawable.too_far("the outline") }
  if inside.spans.is_empty() { fail Undrawable.no_sole }
  edge = Layer {
    direction: :sunken,
    level: job.base,
    steps: Steps(job.outline.slope, job.pixel),
    face: inside.complement(size.grid),
  }

  layers = job.shapes.map(shape => {
    face = Region.union(faces_of(shape, grading)).intersection(inside)
    Layer {
      direction: shape.direction,
      level: shape.level,
      steps: Steps(shape.slope, job.pixel),
      face,
    }
  })

  Plan { grid: size.grid, layers, edge }
}

// Returns the face of each copy of the shape.
fn faces_of(shape: Shape, grading: Grading) -> List<Region> {
  loops = shape.figure.loops(grading.tolerance())
  parallel.map(shape.places, place => {
    grading.fill(loops, place.offset) catch _ { fail Undrawable.too_far(shape.name_at(place)) }
  })
}
