// Draws a plan as the height images of a right and a left sole.
part proofs/soles

import parallel
import ./jobs { Foot, Job, Micrometers }
import ./layers { Layer }
import ./plans { Plan }
import ./region { Grid, Region }
import ./slab { Slab, fills }
import ./tracings { Inscription }
import ./walls { wall_gap }

// A height image, seen from below with the toe at the top. Each pixel is the rubber's thickness in
// micrometers, which is 0 outside the outline.
pub data Sole { grid: Grid, rows: List<List<u16>> }

pub data Pair { right: Sole, left: Sole }

pub fn Pair.sole(self, foot: Foot) -> read Sole {
  match foot {
    :right => @right
    :left => @left
  }
}

pub fn draw_pair(job: Job, plan: Plan) -> Pair {
  require plan.edge.direction is :sunken, not plan.edge.is_lettering()
  require plan.layers.all(layer => layer.level >= job.minimum)
  claim is_drawn(result.right, job, plan, :right) and is_drawn(result.left, job, plan, :left)
  claim keeps_minimum(result.right, plan, job.minimum, :right)
  claim keeps_minimum(result.left, plan, job.minimum, :left)

  // No wall is steeper than the steepest of the layers and the edge, however they cross.
  claim every climb: Int {
    if plan.edge.steps.climb() <= climb
        and every layer in plan.layers { layer.steps.climb() <= climb } {
      is_gentle(result.right, :right, climb) and is_gentle(result.left, :left, climb)
    }
  } by {
    // The reason is the same for each foot.
    drawn_sole_is_gentle(result.right, job, plan, :right, climb)
    drawn_sole_is_gentle(result.left, job, plan, :left, climb)
  }

  // A lug that isn't in the plan leaves nothing behind, not even a wall.
  claim has_no_stray_rubber(result.right, job, plan, :right)
      and has_no_stray_rubber(result.left, job, plan, :left) by {
    // The reason is the same for each foot.
    drawn_sole_has_no_stray_rubber(result.right, job, plan, :right)
    drawn_sole_has_no_stray_rubber(result.left, job, plan, :left)
  }

  // The soles are mirrors everywhere but within reach of their lettering's walls.
  claim every y in 0..plan.grid.height {
    every x in 0..plan.grid.width {
      if is_clear_of_lettering(plan.layers, job.minimum, highest(plan.layers, job.base), x, y) {
        result.left.at(:left, x, y) == result.right.at(:right, x, y)
      }
    }
  } by {
    same_when_clear(
      plan.layers,
      plan.grid,
      job.base,
      job.minimum,
      highest(plan.layers, job.base),
      x,
      y,
    )
  }

  claim if plan.layers.all(layer => not layer.is_lettering()) {
    is_mirror(result.left.rows, result.right.rows)
  }

  // The two soles are the same until the first lettering, so that part is drawn once.
  fork = plan.layers.find_where(layer => layer.is_lettering()) else plan.layers.size
  var right = Slab(plan.grid, job.base, job.minimum)
  for i, layer in plan.layers[..fork] {
    invariant shows_layers(right, plan.layers[..i], job.base, :right)
      and shows_layers(right, plan.layers[..i], job.base, :left)

    draw(edit right, layer, :right)
  }

  if fork == plan.layers.size {
    draw(edit right, plan.edge, :right)
    sole = Sole { grid: plan.grid, rows: right.cut_away(plan.edge.face) }
    return Pair { left: sole.mirrored(), right: sole }
  }

  var left = copy right
  _ = parallel.both_complete(
    () => finish(edit right, job, plan, fork, :right),
    () => finish(edit left, job, plan, fork, :left),
  )

  Pair {
    right: Sole { grid: plan.grid, rows: right.cut_away(plan.edge.face) },
    left: Sole { grid: plan.grid, rows: left.cut_away(plan.edge.face) }.mirrored(),
  }
}

// Returns the thickness at a place in the design, which is mirrored in the left sole's image.
spec fn Sole.at(self, foot: Foot, x: Int, y: Int) -> Int {
  row = @rows.get(y) else return 0
  row.get(if foot is :left { @grid.width - 1 - x } else { x }) else 0
}

// Each pixel inside the outline is what the layers leave there, taken in order, and then the edge.
spec fn is_drawn(sole: Sole, job: Job, plan: Plan, foot: Foot) -> Bool {
  sole.grid == plan.grid and fills(sole.rows, plan.grid) and every y in 0..plan.grid.height {
    every x in 0..plan.grid.width {
      sole.at(foot, x, y)
        == if plan.edge.face.has(x, y) {
          0
        } else {
          after_layer(
            drawn(plan.layers, plan.grid, job.base, foot, x, y),
            plan.edge,
            plan.grid,
            foot,
            x,
            y,
          )
        }
    }
  }
}

spec fn drawn(layers: [Layer], grid: Grid, base: u16, foot: Foot, x: Int, y: Int) -> Int {
  last = layers.last() else return base
  after_layer(drawn(layers[..layers.size - 1], grid, base, foot, x, y), last, grid, foot, x, y)
}

spec fn after_layer(thickness: Int, layer: Layer, grid: Grid, foot: Foot, x: Int, y: Int) -> Int {
  gap = wall_gap(layer.face_on(foot), grid, layer.steps, x, y)
  match layer.direction {
    :raised => max(thickness, layer.level - gap)
    :sunken => min(thickness, layer.level + gap)
  }
}

// There's no rubber outside the outline, and at least the minimum everywhere else.
spec fn keeps_minimum(sole: Sole, plan: Plan, minimum: u16, foot: Foot) -> Bool {
  fills(sole.rows, plan.grid) and every y in 0..plan.grid.height {
    every x in 0..plan.grid.width {
      if plan.edge.face.has(x, y) {
        sole.at(foot, x, y) == 0
      } else {
        sole.at(foot, x, y) >= minimum
      }
    }
  }
}

// Along the rows and the columns, the rubber's thickness changes by at most `climb` at a time.
spec fn is_gentle(sole: Sole, foot: Foot, climb: Int) -> Bool {
  every x: Int, y: Int, next_x: Int, next_y: Int {
    (here, next) = (sole.at(foot, x, y), sole.at(foot, next_x, next_y))
    if sole.grid.has_neighbors(x, y, next_x, next_y) and here > 0 and next > 0 {
      (here - next).abs() <= climb
    }
  }
}

// Each foot's lettering is so far from the pixel that its walls would end first, even if they ran
// all the way down to the minimum or up to the highest level.
spec fn is_clear_of_lettering(
  layers: [Layer],
  minimum: u16,
  highest_level: Int,
  x: Int,
  y: Int,
) -> Bool {
  every layer in layers {
    if layer.is_lettering() {
      height = if layer.direction is :raised {
        layer.level - minimum
      } else {
        highest_level - layer.level
      }

      walls.is_out_of_reach(layer.face_on(:right), layer.steps, height, x, y)
        and walls.is_out_of_reach(layer.face_on(:left), layer.steps, height, x, y)
    }
  }
}

// It's thicker than the plain sole only within reach of a raised face's walls.
spec fn has_no_stray_rubber(sole: Sole, job: Job, plan: Plan, foot: Foot) -> Bool {
  every y in 0..plan.grid.height {
    every x in 0..plan.grid.width {
      if is_clear_of_raised(plan.layers, job.minimum, foot, x, y) {
        sole.at(foot, x, y) <= job.base
      }
    }
  }
}

spec fn is_clear_of_raised(layers: [Layer], minimum: u16, foot: Foot, x: Int, y: Int) -> Bool {
  every layer in layers {
    layer.direction is :sunken
      or walls.is_out_of_reach(layer.face_on(foot), layer.steps, layer.level - minimum, x, y)
  }
}

spec fn highest(layers: [Layer], base: u16) -> Int {
  claim base <= result <= 65_535 and every layer in layers { layer.level <= result }

  last = layers.last() else return base
  max(highest(layers[..layers.size - 1], base), last.level)
}

spec fn shows_layers(slab: Slab, layers: [Layer], base: u16, foot: Foot) -> Bool {
  every y, row in slab.rows {
    every x, pixel in row { pixel == drawn(layers, slab.grid, base, foot, x, y) }
  }
}

// Draws the layers from `first` on, and then the edge.
fn finish(edit slab: Slab, job: Job, plan: Plan, first: Size, foot: Foot) {
  proved require first <= plan.layers.size
    and shows_layers(slab, plan.layers[..first], job.base, foot)
  claim slab.grid == (old slab).grid and slab.minimum == (old slab).minimum
  claim every y, row in slab.rows {
    every x, pixel in row {
      pixel == after_layer(
        drawn(plan.layers, slab.grid, job.base, foot, x, y),
        plan.edge,
        slab.grid,
        foot,
        x,
        y,
      )
    }
  }

  for i in first..plan.layers.size {
    invariant shows_layers(slab, plan.layers[..i], job.base, foot)

    draw(edit slab, plan.layers[i], foot)
  }

  draw(edit slab, plan.edge, foot)
}

fn draw(edit slab: Slab, layer: Layer, foot: Foot) {
  claim slab.grid == (old slab).grid and slab.minimum == (old slab).minimum
  claim every y, row in slab.rows {
    every x, pixel in row {
      pixel == after_layer((old slab).rows[y][x], layer, slab.grid, foot, x, y)
    }
  }

  // All of its face reaches its level.
  claim every x: Int, y: Int {
    if slab.grid.has(x, y) and layer.face_on(foot).has(x, y) {
      if layer.direction is :raised {
        slab.rows[y][x] >= layer.level
      } else {
        slab.rows[y][x] <= layer.level
      }
    }
  } by {
    walls.is_level_on_face(layer.face_on(foot), slab.grid, layer.steps, x, y)
  }

  // Wherever a layer makes the surface steeper, that's no steeper than the layer's own slope.
  claim every x: Int, y: Int, next_x: Int, next_y: Int {
    if slab.grid.has_neighbors(x, y, next_x, next_y) {
      had = (Int((old slab).rows[y][x]) - (old slab).rows[next_y][next_x]).abs()
      (Int(slab.rows[y][x]) - slab.rows[next_y][next_x]).abs() <= max(had, layer.steps.climb())
    }
  } by {
    walls.keeps_its_slope(layer.face_on(foot), slab.grid, layer.steps, x, y, next_x, next_y)
  }

  face = if foot is :left and layer.left_face is some(backward) { backward } else { layer.face }
  match layer.direction {
    :raised => slab.raise(face, layer.level, layer.steps)
    :sunken => slab.sink(face, layer.level, layer.steps)
  }
}

spec fn is_mirror(left: [List<u16>], right: [List<u16>]) -> Bool {
  left.size == right.size and every y, row in left {
    row.size == right[y].size and every x, pixel in row { pixel == right[y][row.size - 1 - x] }
  }
}

fn Sole.mirrored(take self) -> Sole {
  claim result.grid == old @grid and is_mirror(result.rows, old @rows)

  for edit row in @rows { row.reverse() }
  self
}

// Returns the rubber's volume, in cubic micrometers.
pub fn Sole.volume(self, pixel: u16) -> i128 {
  claim result == @rows.sum(row => row.sum(thickness => Int(thickness))) * pixel * pixel

  total = parallel.map(@rows, row => row.sum(thickness => Int(thickness))).sum()
  i128(total) * pixel * pixel
}

// Returns whether all of the lettering came out at its level, and stands out from what's beside it.
// The outline may have cut it off, or another shape may have covered it, cut into it or be flush
// with it.
pub fn Pair.shows(self, inscription: Inscription) -> Bool {
  face = inscription.face else return false
  sole = @sole(inscription.foot)

  // A face that's all rubber isn't on the image's border, so there's room to grow it.
  sole.count_at(inscription.level, face) == face.area()
    and sole.count_at(inscription.level, face.grown()) == face.area()
}

// Counts the region's pixels that are just this thick.
fn Sole.count_at(self, level: u16, region: Region) -> Int {
  region.spans.sum(span => @rows[span.y][span.start..span.end].count(pixel => pixel == level))
}

// A connected area where the rubber is thinner than the job's warning level.
pub data ThinSpot { region: Region, thinnest: u16 }

pub fn Sole.thin_spots(self, thin: Micrometers) -> List<ThinSpot> {
  claim every y, row in @rows {
    every x, pixel in row {
      (0 < pixel < thin) == any spot in result { spot.region.has(x, y) }
    }
  }

  pieces = Region.with_values(@rows, 1, thin - 1).pieces()
  spots = pieces.map(region => {
    var thinnest: u16 = thin
    for span in region.spans {
      for thickness in @rows[span.y][span.start..span.end] { thinnest = min(thinnest, thickness) }
    }

    ThinSpot { region, thinnest }
  })

  prove spots.size == pieces.size and every i, piece in pieces { spots[i].region == piece }
  spots
}
