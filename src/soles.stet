// Draws a plan as the height images of a right and a left sole.
import parallel
import ./jobs { Foot, Job, Micrometers }
import ./plans { Inscription, Layer, Plan }
import ./region { Grid, Region, Span }
import ./slab { Slab }

// A height image, seen from below with the toe at the top. Each pixel is the rubber's thickness in
// micrometers, which is 0 outside the outline.
pub data Sole { grid: Grid, rows: List<List<u16>> }

pub data Pair { right: Sole, left: Sole }

pub fn Pair.sole(self, foot: Foot) -> read Sole {
  match foot {
    :right => @right
    :left => @left
  }
}

pub fn draw_pair(job: Job, plan: Plan) -> Pair {
  claim keeps_minimum(result.right.rows, plan.edge.face.spans, job.minimum)
  claim every row in result.left.rows {
    every pixel in row { pixel == 0 or pixel >= job.minimum }
  }

  claim if plan.layers.all(layer => layer.left_face is none) {
    is_mirror(result.left.rows, result.right.rows)
  }

  // The two soles are the same until the first lettering, so that part is drawn once.
  fork = plan.layers.find_where(layer => layer.left_face is not none) else plan.layers.size
  var right = Slab(plan.grid, job.base, job.minimum)
  for layer in plan.layers[..fork] { draw(edit right, layer, :right) }
  if fork == plan.layers.size {
    draw(edit right, plan.edge, :right)
    sole = Sole { grid: plan.grid, rows: right.cut_away(plan.edge.face) }
    return Pair { left: sole.mirrored(), right: sole }
  }

  var left = copy right
  _ = parallel.both_complete(
    () => finish(edit right, plan.layers[fork..], plan.edge, :right),
    () => finish(edit left, plan.layers[fork..], plan.edge, :left),
  )

  Pair {
    right: Sole { grid: plan.grid, rows: right.cut_away(plan.edge.face) },
    left: Sole { grid: plan.grid, rows: left.cut_away(plan.edge.face) }.mirrored(),
  }
}

// There's no rubber outside the outline, and at least the minimum everywhere else.
spec fn keeps_minimum(rows: [List<u16>], outside: [Span], minimum: u16) -> Bool {
  every y, row in rows {
    every x, pixel in row {
      if region.is_covered(outside, x, y) { pixel == 0 } else { pixel >= minimum }
    }
  }
}

fn finish(edit slab: Slab, layers: [Layer], edge: Layer, foot: Foot) {
  for layer in layers { draw(edit slab, layer, foot) }
  draw(edit slab, edge, foot)
}

fn draw(edit slab: Slab, layer: Layer, foot: Foot) {
  face = if foot is :left and layer.left_face is some(backward) { backward } else { layer.face }
  match layer.direction {
    :raised => slab.raise(face, layer.level, layer.steps)
    :sunken => slab.sink(face, layer.level, layer.steps)
  }
}

spec fn is_mirror(left: [List<u16>], right: [List<u16>]) -> Bool {
  left.size == right.size and every y, row in left {
    row.size == right[y].size and every x, pixel in row { pixel == right[y][row.size - 1 - x] }
  }
}

fn Sole.mirrored(take self) -> Sole {
  claim is_mirror(result.rows, old @rows)

  for edit row in @rows { row.reverse() }
  self
}

// Returns the rubber's volume, in cubic micrometers.
pub fn Sole.volume(self, pixel: u16) -> i128 {
  claim result == @rows.sum(row => row.sum(thickness => Int(thickness))) * pixel * pixel

  total = parallel.map(@rows, row => row.sum(thickness => Int(thickness))).sum()
  i128(total) * pixel * pixel
}

// Returns whether all of the lettering came out at its level, and stands out from what's beside it.
// The outline may have cut it off, or another shape may have covered it, cut into it or be flush
// with it.
pub fn Pair.shows(self, inscription: Inscription) -> Bool {
  face = inscription.face else return false
  sole = @sole(inscription.foot)

  // A face that's all rubber isn't on the image's border, so there's room to grow it.
  sole.count_at(inscription.level, face) == face.area()
    and sole.count_at(inscription.level, face.grown()) == face.area()
}

// Counts the region's pixels that are just this thick.
fn Sole.count_at(self, level: u16, region: Region) -> Int {
  region.spans.sum(span => @rows[span.y][span.start..span.end].count(pixel => pixel == level))
}

// A connected area where the rubber is thinner than the job's warning level.
pub data ThinSpot { region: Region, thinnest: u16 }

pub fn Sole.thin_spots(self, thin: Micrometers) -> List<ThinSpot> {
  Region.with_values(@rows, 1, thin - 1).pieces().map(region => {
    var thinnest: u16 = thin
    for span in region.spans {
      for thickness in @rows[span.y][span.start..span.end] { thinnest = min(thinnest, thickness) }
    }

    ThinSpot { region, thinnest }
  })
}
