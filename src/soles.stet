// Draws a plan as the height images of a right and a left sole.
import ./jobs { Job }
import ./plans { Layer, Plan }
import ./region { Grid }
import ./slab { Slab }

// A height image, seen from below with the toe at the top. Each pixel is the rubber's thickness in
// micrometers, which is 0 outside the outline.
pub data Sole { grid: Grid, rows: List<List<u16>> }

pub data Pair { right: Sole, left: Sole }

pub fn draw_pair(job: Job, plan: Plan) -> Pair {
  var slab = Slab(plan.grid, job.base, job.minimum)
  for layer in plan.layers { draw(edit slab, layer) }
  draw(edit slab, plan.edge)
  right = Sole { grid: plan.grid, rows: slab.cut_away(plan.edge.face) }
  Pair { left: right.mirrored(), right }
}

fn draw(edit slab: Slab, layer: Layer) {
  match layer.direction {
    :raised => slab.raise(layer.face, layer.level, layer.steps)
    :sunken => slab.sink(layer.face, layer.level, layer.steps)
  }
}

fn Sole.mirrored(take self) -> Sole {
  for edit row in @rows { row.reverse() }
  self
}

// Returns the rubber's volume, in cubic micrometers.
pub fn Sole.volume(self, pixel: u16) -> i128 {
  var total = 0
  for row in @rows { total += row.sum(thickness => Int(thickness)) }
  i128(total) * pixel * pixel
}
