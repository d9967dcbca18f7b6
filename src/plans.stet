// Works out which pixels each shape of a job covers in one size.
part proofs/plans

import ./blanks { Blank, is_edge }
import ./grading { Grading }
import ./jobs { Foot, Job, Shape, ShoeSize }
import ./layers { Layer }
import ./region { Grid }
import ./stacks { Stack }
import ./tracings { Inscription }
import ./trimming {
  Findings, RemovedLug, has_faces_of, has_footing, has_ink_of, has_room_for, is_layer_for,
}
import ./walls { wall_gap }

pub data Plan {
  grid: Grid,
  layers: List<Layer>,  // one for each shape, in order

  // Its face is everything outside the outline. Sinking that to the plain sole's thickness gives a
  // sloping wall to whatever the outline cuts through.
  edge: Layer,
  removed: List<RemovedLug>,
  inscriptions: List<Inscription>,
}

pub fn Plan.new(job: Job, size: ShoeSize) -> Plan {
  claim if succeeds {
    result.grid == size.grid and is_edge(result.edge, job) and result.layers.size == job.shapes.size
  }

  // What's cut away is just what the outline doesn't cover.
  claim if succeeds and Grading(job, size).fill([job.outline.points]) returns outlined {
    every x: Int, y: Int {
      result.edge.face.has(x, y) == (size.grid.has(x, y) and not outlined.has(x, y))
    }
  }

  claim if succeeds {
    every i, shape in job.shapes { is_layer_for(result.layers[i], shape, job) }
  }

  claim if succeeds {
    every i, shape in job.shapes {
      has_room_for(result.layers[i], shape, result.grid, result.edge)
    }
  }

  claim if succeeds {
    every i, shape in job.shapes {
      has_footing(result.layers[i], shape, size, Grading(job, size), result.layers[..i])
    }
  }

  claim if succeeds {
    every i, shape in job.shapes {
      has_faces_of(result.layers[i], shape, job, Grading(job, size), result.removed)
    }
  }

  claim if succeeds {
    every i, shape in job.shapes {
      has_ink_of(result.layers[i], shape, size, Grading(job, size))
    }
  }

  claim if succeeds and Grading(job, size).fill([job.outline.points]) returns outlined {
    every i, shape in job.shapes {
      result.layers[i].ground.is_for(shape, outlined, Grading(job, size))
    }
  }

  claim if succeeds {
    every i, shape in job.shapes { leaves_ground_clear(result.layers[i], shape, result.grid) }
  } by {
    walls_end_in_time(result.layers[i], shape, result.grid)
  }

  blank = Blank(job, size)
  var stack = Stack(size.grid, job.thickest()), findings = Findings {}
  for at, shape in job.shapes {
    invariant stack.grid == size.grid and stack.layers.size == at
    invariant every i, layer in stack.layers {
      is_layer_for(layer, job.shapes[i], job)
        and layer.ground.is_for(job.shapes[i], blank.inside, blank.grading)
        and has_footing(layer, job.shapes[i], size, blank.grading, stack.layers[..i])
        and has_room_for(layer, job.shapes[i], size.grid, blank.edge)
        and has_faces_of(layer, job.shapes[i], job, blank.grading, findings.removed)
        and has_ink_of(layer, job.shapes[i], size, blank.grading)
    }

    layer = trimming.layer_for(shape, job, blank, edit stack, edit findings)
    spec earlier = stack.layers
    stack.push(layer)

    // A footing depends only on the layers before it, so pushing one more changes none.
    prove identical(stack.layers[..at], earlier)
      and every i in 0..at { identical(stack.layers[..i], earlier[..i]) }
  }

  Findings { removed, inscriptions } = take findings
  Plan { grid: size.grid, layers: stack.into_layers(), edge: blank.edge, removed, inscriptions }
}

// On its clear ground, a raised shape's wall is no higher than the level that its depth is measured
// from, and a sunken one's is no lower.
spec fn leaves_ground_clear(layer: Layer, shape: Shape, grid: Grid) -> Bool {
  every x: Int, y: Int, foot: Foot {
    gap = wall_gap(layer.face_on(foot), grid, layer.steps, x, y)
    if layer.ground.clear.has(x, y) {
      match layer.direction {
        :raised => layer.level - gap <= shape.from
        :sunken => layer.level + gap >= shape.from
      }
    }
  }
}
