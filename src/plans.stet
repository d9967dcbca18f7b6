// Works out which pixels each shape of a job covers in one size.
import parallel
import ./blanks { Blank, is_clear_of_edge, is_edge }
import ./footings { footing_of, is_footing_of_lugs, is_supported }
import ./grading { Grading, Undrawable }
import ./grounds { Ground }
import ./jobs { Direction, Foot, Job, Shape, ShoeSize }
import ./layers { Layer }
import ./lugs { Limits }
import ./region { Grid, Region }
import ./stacks { Stack }
import ./tracings { Inscription, Tracing, faces_of }
import ./walls { Steps, wall_gap }

pub data Plan {
  grid: Grid,
  layers: List<Layer> = [],  // one for each shape, in order

  // Its face is everything outside the outline. Sinking that to the plain sole's thickness gives a
  // sloping wall to whatever the outline cuts through.
  edge: Layer,
  removed: List<RemovedLug> = [],
  inscriptions: List<Inscription> = [],
}

// `remains` is the piece of the lug's top that was too small or too narrow, or nothing at all.
pub data RemovedLug {
  name: Text,
  remains: Region,
  is_partly_kept: Bool,  // Another piece of the same copy stays.
}

pub fn Plan.new(job: Job, size: ShoeSize) -> Plan {
  claim if succeeds {
    result.grid == size.grid and is_edge(result.edge, job) and result.layers.size == job.shapes.size
  }

  // What's cut away is just what the outline doesn't cover.
  claim if succeeds and Grading(job, size).fill([job.outline.points]) returns outlined {
    every x: Int, y: Int {
      result.edge.face.has(x, y) == (size.grid.has(x, y) and not outlined.has(x, y))
    }
  }

  claim if succeeds {
    every i, shape in job.shapes { is_layer_for(result.layers[i], shape, job) }
  }

  claim if succeeds {
    every i, shape in job.shapes {
      has_room_for(result.layers[i], shape, result.grid, result.edge)
    }
  }

  claim if succeeds {
    every i, shape in job.shapes {
      has_footing(result.layers[i], shape, Grading(job, size), result.layers[..i])
    }
  }

  claim if succeeds {
    every i, shape in job.shapes {
      has_faces_of(result.layers[i], shape, job, Grading(job, size), result.removed)
    }
  }

  claim if succeeds and Grading(job, size).fill([job.outline.points]) returns outlined {
    every i, shape in job.shapes {
      result.layers[i].ground.is_for(shape, outlined, Grading(job, size))
    }
  }

  claim if succeeds {
    every i, shape in job.shapes { leaves_ground_clear(result.layers[i], shape, result.grid) }
  } by {
    walls_end_in_time(result.layers[i], shape, result.grid)
  }

  blank = Blank(job, size)
  (grading, inside) = (blank.grading, blank.inside)
  var plan = Plan { grid: size.grid, edge: blank.edge }
  var stack = Stack(size.grid, job.thickest())
  spec first = plan
  for at, shape in job.shapes {
    invariant plan.grid == size.grid
      and plan.edge == first.edge
      and stack.grid == size.grid
      and stack.layers.size == at
    invariant every i in 0..at { is_layer_for(stack.layers[i], job.shapes[i], job) }
    invariant every i in 0..at {
      has_room_for(stack.layers[i], job.shapes[i], size.grid, plan.edge)
    }

    invariant every i in 0..at {
      has_footing(stack.layers[i], job.shapes[i], grading, stack.layers[..i])
    }

    invariant every i in 0..at {
      has_faces_of(stack.layers[i], job.shapes[i], job, grading, plan.removed)
    }

    invariant every i in 0..at {
      stack.layers[i].ground.is_for(job.shapes[i], inside, grading)
    }

    steps = Steps(shape.slope, job.pixel)
    ground = Ground(shape, inside, grading) catch _ {
      fail Undrawable.too_far("a zone or a channel of {shape.name}")
    }

    var room = ground.set_back(blank.room_at(shape.level), size.grid, steps, shape.depth())
    var layer = Layer {
      direction: shape.direction,
      level: shape.level,
      steps,
      parent: shape.parent,
      face: Region.empty(),
      ground: proof_only(ground),
    }

    tracing = Tracing(shape, blank, edit plan.inscriptions)
    if shape.stands_on() is some(parent) {
      footing = footing_of(tracing, edit stack, parent)
      room = footing.intersection(room)
      layer.footing = proof_only(footing)
    }

    match tracing {
      :figure(copies) => {
        layer.face = match shape.direction {
          :raised => plan.trim_lugs(shape, copies.faces, room, ground, job.lug_limits())
          :sunken => Region.union(copies.faces).intersection(room)
        }
      }
      :lettering(right, left) => {
        layer.face = right.intersection(room)
        layer.left_face = left.intersection(room)
      }
    }

    layer.room = proof_only(room)

    // A footing depends only on the layers before it, so pushing one more changes none.
    prove has_footing(layer, shape, grading, stack.layers)
    spec earlier = stack.layers
    stack.push(layer)

    // This lets the invariant's slices be matched with the old ones.
    prove identical(stack.layers[..at], earlier)
      and every i in 0..at { identical(stack.layers[..i], earlier[..i]) }
  }

  plan.layers = stack.into_layers()
  plan
}

// It has the shape's own level and slope, and stays in its room on both feet. Just lettering is
// laid out separately for the left.
spec fn is_layer_for(layer: Layer, shape: Shape, job: Job) -> Bool {
  layer.direction == shape.direction
    and layer.level == shape.level
    and layer.steps == Steps(shape.slope, job.pixel)
    and layer.parent == shape.parent
    and layer.is_lettering() == (shape.content is :lettering(_))
    and layer.room.has_all(layer.face_on(:right))
    and layer.room.has_all(layer.face_on(:left))
}

// A shape has room inside the outline, wherever the edge's wall is as high as its level. One that's
// raised on another has room only on its footing. Its own walls have to end before its clear
// ground.
spec fn has_room_for(layer: Layer, shape: Shape, grid: Grid, edge: Layer) -> Bool {
  every x: Int, y: Int {
    layer.room.has(x, y)
      == (is_clear_of_edge(edge, grid, shape.level, x, y)
        and (shape.stands_on() is none or layer.footing.has(x, y))
        and layer.ground.has_room(grid, layer.steps, (Int(shape.level) - shape.from).abs(), x, y))
  }
}

// What stands on another shape can't overhang it, or stay as a spike once it has been removed.
spec fn has_footing(layer: Layer, shape: Shape, grading: Grading, earlier: [Layer]) -> Bool {
  parent = shape.stands_on() else return true
  if shape.content is :figure(figure)
      and faces_of(shape, figure.loops(grading.tolerance()), grading) returns tops {
    is_footing_of_lugs(layer.footing, tops, earlier, parent, grading.grid)
  } else {
    every x: Int, y: Int {
      if layer.footing.has(x, y) { is_supported(earlier, parent, x, y) }
    }
  }
}

// On its clear ground, a raised shape's wall is no higher than the level that its depth is measured
// from, and a sunken one's is no lower.
spec fn leaves_ground_clear(layer: Layer, shape: Shape, grid: Grid) -> Bool {
  every x: Int, y: Int, foot: Foot {
    gap = wall_gap(layer.face_on(foot), grid, layer.steps, x, y)
    if layer.ground.clear.has(x, y) {
      match layer.direction {
        :raised => layer.level - gap <= shape.from
        :sunken => layer.level + gap >= shape.from
      }
    }
  }
}

proof fn walls_end_in_time(layer: Layer, shape: Shape, grid: Grid) {
  require layer.level == shape.level
  require layer.room.has_all(layer.face_on(:right)), layer.room.has_all(layer.face_on(:left))
  require every x: Int, y: Int {
    not layer.room.has(x, y)
      or (grid.has(x, y)
        and layer.ground.has_room(grid, layer.steps, (Int(shape.level) - shape.from).abs(), x, y))
  }

  claim leaves_ground_clear(layer, shape, grid)

  depth = (Int(shape.level) - shape.from).abs()
  prove every x: Int, y: Int, foot: Foot {
    if layer.ground.clear.has(x, y) {
      wall_gap(layer.face_on(foot), grid, layer.steps, x, y) >= depth
    }
  } by {
    walls.is_as_far_back(layer.face_on(foot), layer.ground.clear, grid, layer.steps, depth, x, y)
  }
}

// A groove's face is all of its copies that has room, and a lug's is the pieces that are kept.
spec fn has_faces_of(
  layer: Layer,
  shape: Shape,
  job: Job,
  grading: Grading,
  removed: [RemovedLug],
) -> Bool {
  if shape.content is :figure(figure)
      and faces_of(shape, figure.loops(grading.tolerance()), grading) returns faces {
    match shape.direction {
      :raised =>
        are_trimmed(layer.face, removed, shape, faces, layer.room, layer.ground, job.lug_limits())
      :sunken => every x: Int, y: Int {
        layer.face.has(x, y) == (layer.room.has(x, y) and any face in faces { face.has(x, y) })
      }
    }
  } else {
    true
  }
}

// The face has just the pieces that the rule for lugs keeps, and each of the others is listed under
// its own copy's name, if that copy is part of the pattern.
spec fn are_trimmed(
  face: Region,
  removed: [RemovedLug],
  shape: Shape,
  tops: [Region],
  room: Region,
  ground: Ground,
  limits: Limits,
) -> Bool {
  tops.size == shape.places.size
    and (every i, top in tops {
      lugs.trim(top, room, limits) returns _
        and every remains in lugs.trim(top, room, limits).removed {
          not ground.is_in_pattern(top) or any lug in removed {
            lug.remains == remains
              and lug.name == shape.name_at(shape.places[i])
              and lug.is_partly_kept == (lugs.trim(top, room, limits).kept.size > 0)
          }
        }
    })
    and every x: Int, y: Int {
      face.has(x, y) == any top in tops {
        lugs.trim(top, room, limits) returns _
          and any piece in lugs.trim(top, room, limits).kept { piece.has(x, y) }
      }
    }
}

// Returns the tops of the shape's lugs that are kept, and lists the rest of its pattern.
fn Plan.trim_lugs(
  edit self,
  shape: Shape,
  tops: [Region],
  room: Region,
  ground: Ground,
  limits: Limits,
) -> Region {
  proved require tops.size == shape.places.size
  claim identical(self, Plan { ..old self, removed: @removed })
    and (old @removed).is_prefix_of(@removed)
  claim are_trimmed(result, @removed, shape, tops, room, ground, limits) and room.has_all(result)

  var kept = List<Region>()
  all = parallel.map(tops, top => lugs.trim(top, room, limits))
  prove every i, top in tops {
    lugs.trim(top, room, limits) returns _ and all[i] == lugs.trim(top, room, limits)
  }

  for i, trimmed in all {
    invariant every piece in kept {
      any k in 0..i { all[k].kept.has(piece) }
    }

    invariant every k in 0..i {
      every piece in all[k].kept { kept.has(piece) }
    }

    kept.extend(trimmed.kept)
    if trimmed.removed.is_empty() or not ground.is_in_pattern(tops[i]) { continue }
    for remains in trimmed.removed {
      @removed.push(RemovedLug {
        name: shape.name_at(shape.places[i]),
        remains,
        is_partly_kept: not trimmed.kept.is_empty(),
      })
    }
  }

  Region.union(kept)
}
