// Draws a plan as the height images of a right and a left sole.
import parallel
import ./jobs { Foot, Job, Micrometers }
import ./plans { Inscription, Layer, Plan }
import ./region { Grid, Region }
import ./slab { Slab }

// A height image, seen from below with the toe at the top. Each pixel is the rubber's thickness in
// micrometers, which is 0 outside the outline.
pub data Sole { grid: Grid, rows: List<List<u16>> }

pub data Pair { right: Sole, left: Sole }

pub fn Pair.sole(self, foot: Foot) -> read Sole {
  match foot {
    :right => @right
    :left => @left
  }
}

pub fn draw_pair(job: Job, plan: Plan) -> Pair {
  // The two soles are the same until the first lettering, so that part is drawn once.
  fork = plan.layers.find_where(layer => layer.left_face is not none) else plan.layers.size
  var right = Slab(plan.grid, job.base, job.minimum)
  for layer in plan.layers[..fork] { draw(edit right, layer, :right) }
  var left = copy right
  _ = parallel.both_complete(
    () => finish(edit right, plan.layers[fork..], plan.edge, :right),
    () => finish(edit left, plan.layers[fork..], plan.edge, :left),
  )

  Pair {
    right: Sole { grid: plan.grid, rows: right.cut_away(plan.edge.face) },
    left: Sole { grid: plan.grid, rows: left.cut_away(plan.edge.face) }.mirrored(),
  }
}

fn finish(edit slab: Slab, layers: [Layer], edge: Layer, foot: Foot) {
  for layer in layers { draw(edit slab, layer, foot) }
  draw(edit slab, edge, foot)
}

fn draw(edit slab: Slab, layer: Layer, foot: Foot) {
  face = if foot is :left and layer.left_face is some(backward) { backward } else { layer.face }
  match layer.direction {
    :raised => slab.raise(face, layer.level, layer.steps)
    :sunken => slab.sink(face, layer.level, layer.steps)
  }
}

fn Sole.mirrored(take self) -> Sole {
  for edit row in @rows { row.reverse() }
  self
}

// Returns the rubber's volume, in cubic micrometers.
pub fn Sole.volume(self, pixel: u16) -> i128 {
  total = parallel.map(@rows, row => row.sum(thickness => Int(thickness))).sum()
  i128(total) * pixel * pixel
}

// Returns whether all of the lettering came out at its level. The outline may have cut it off, or
// another shape may have covered it or cut into it.
pub fn Pair.shows(self, inscription: Inscription) -> Bool {
  face = inscription.face else return false
  sole = @sole(inscription.foot)
  face.spans.all(span => {
    sole.rows[span.y][span.start..span.end].all(thickness => thickness == inscription.level)
  })
}

// A connected area where the rubber is thinner than the job's warning level.
pub data ThinSpot { region: Region, thinnest: u16 }

pub fn Sole.thin_spots(self, thin: Micrometers) -> List<ThinSpot> {
  Region.with_values(@rows, 1, thin - 1).pieces().map(region => {
    var thinnest: u16 = thin
    for span in region.spans {
      for thickness in @rows[span.y][span.start..span.end] { thinnest = min(thinnest, thickness) }
    }

    ThinSpot { region, thinnest }
  })
}
