// Trims one shape to the room that it has, which makes its layer.
import parallel
import ./blanks { Blank, is_clear_of_edge }
import ./footings { footing_of, is_footing_of_lugs, is_supported }
import ./grading { Grading, Undrawable }
import ./grounds { Ground }
import ./jobs { Foot, Job, Shape, ShoeSize }
import ./layers { Layer }
import ./lugs { Limits, Removal }
import ./region { Grid, Region }
import ./stacks { Stack }
import ./tracings { Inscription, Tracing, faces_of, is_inked }
import ./walls { Steps }

// What the shapes so far have left for the report.
pub data Findings { removed: List<RemovedLug> = [], inscriptions: List<Inscription> = [] }

// One line of the report's list: a copy of a lug, or one piece of it.
pub data RemovedLug {
  name: Text,
  removal: Removal,
  is_partly_kept: Bool,  // Another piece of the same copy stays.
}

// `stack` has the layers of the shapes before this one.
pub fn layer_for(
  shape: Shape,
  job: Job,
  blank: Blank,
  edit stack: Stack,
  edit findings: Findings,
) -> Layer {
  proved require stack.grid == blank.size.grid
  claim stack.grid == (old stack).grid and identical(stack.layers, (old stack).layers)
  claim (old findings).removed.is_prefix_of(findings.removed)
  claim if succeeds {
    is_layer_for(result, shape, job)
      and result.ground.is_for(shape, blank.inside, blank.grading)
      and has_footing(result, shape, blank.size, blank.grading, stack.layers)
      and has_room_for(result, shape, blank.size.grid, blank.edge)
      and has_faces_of(result, shape, job, blank.grading, findings.removed)
      and has_ink_of(result, shape, blank.size, blank.grading)
  }

  steps = Steps(shape.slope, job.pixel)
  ground = Ground(shape, blank.inside, blank.grading) catch _ {
    fail Undrawable.too_far("a zone or a channel of {shape.name}")
  }

  tracing = Tracing(shape, blank, edit findings.inscriptions)
  footing = if shape.stands_on() is some(parent) {
    footing_of(tracing, edit stack, parent)
  } else {
    none
  }

  // Its room is narrowed by the outline, then by its clear ground, and then by what it stands on.
  in_outline = blank.room_at(shape.level)
  set_back = ground.set_back(in_outline, blank.size.grid, steps, shape.depth())
  room = if footing is some(standing) { standing.intersection(set_back) } else { set_back }

  // Each shape keeps what's in its room. Only a lug is then judged by what that leaves.
  (face, left_face): (Region, Region?) = match tracing {
    :figure(copies) if shape.direction is :raised =>
      (trim_lugs(shape, copies.faces, room, ground, job.lug_limits(), edit findings.removed), none)
    :figure(copies) => (Region.union(copies.faces).intersection(room), none)
    :lettering(right, left) => (right.intersection(room), left.intersection(room))
  }

  Layer {
    direction: shape.direction,
    level: shape.level,
    steps,
    parent: shape.parent,
    face,
    left_face,
    room: proof_only(room),
    ground: proof_only(ground),
    footing: proof_only(footing else Region.empty()),
  }
}

// Returns the tops of the shape's lugs that are kept, and lists the rest of its pattern.
fn trim_lugs(
  shape: Shape,
  tops: [Region],
  room: Region,
  ground: Ground,
  limits: Limits,
  edit removed: List<RemovedLug>,
) -> Region {
  proved require tops.size == shape.places.size
  claim (old removed).is_prefix_of(removed)
  claim are_trimmed(result, removed, shape, tops, room, ground, limits) and room.has_all(result)

  var kept = List<Region>()
  all = parallel.map(tops, top => lugs.trim(top, room, limits))
  prove every i, top in tops {
    lugs.trim(top, room, limits) returns _ and all[i] == lugs.trim(top, room, limits)
  }

  for i, trimmed in all {
    invariant every piece in kept {
      any k in 0..i { all[k].kept.has(piece) }
    }

    invariant every k in 0..i {
      every piece in all[k].kept { kept.has(piece) }
    }

    kept.extend(trimmed.kept)
    if trimmed.removed.is_empty() or not ground.is_in_pattern(tops[i]) { continue }
    for removal in trimmed.removed {
      removed.push(RemovedLug {
        name: shape.name_at(shape.places[i]),
        removal,
        is_partly_kept: not trimmed.kept.is_empty(),
      })
    }
  }

  Region.union(kept)
}

// It has the shape's own level and slope, and stays in its room on both feet. Just lettering is
// laid out separately for the left.
pub spec fn is_layer_for(layer: Layer, shape: Shape, job: Job) -> Bool {
  layer.direction == shape.direction
    and layer.level == shape.level
    and layer.steps == Steps(shape.slope, job.pixel)
    and layer.parent == shape.parent
    and layer.is_lettering() == (shape.content is :lettering(_))
    and layer.room.has_all(layer.face_on(:right))
    and layer.room.has_all(layer.face_on(:left))
}

// A shape has room inside the outline, wherever the edge's wall is as high as its level. One that's
// raised on another has room only on its footing. Its own walls have to end before its clear
// ground.
pub spec fn has_room_for(layer: Layer, shape: Shape, grid: Grid, edge: Layer) -> Bool {
  every x: Int, y: Int {
    layer.room.has(x, y)
      == (is_clear_of_edge(edge, grid, shape.level, x, y)
        and (shape.stands_on() is none or layer.footing.has(x, y))
        and layer.ground.has_room(grid, layer.steps, (Int(shape.level) - shape.from).abs(), x, y))
  }
}

// What stands on another shape can't overhang it, or stay as a spike once it has been removed.
// Lettering's footing is each of its own pixels, on either foot, that's supported.
pub spec fn has_footing(
  layer: Layer,
  shape: Shape,
  size: ShoeSize,
  grading: Grading,
  earlier: [Layer],
) -> Bool {
  parent = shape.stands_on() else return true
  match shape.content {
    :figure(figure) => faces_of(shape, figure.loops(grading.tolerance()), grading) returns tops
      and is_footing_of_lugs(layer.footing, tops, earlier, parent, grading.grid)
    :lettering(_) => every x: Int, y: Int {
      is_own =
        is_inked(shape, :right, size, grading, x, y) or is_inked(shape, :left, size, grading, x, y)
      layer.footing.has(x, y) == (is_own and is_supported(earlier, parent, x, y))
    }
  }
}

// On each foot, lettering's face is all of it that has room.
pub spec fn has_ink_of(layer: Layer, shape: Shape, size: ShoeSize, grading: Grading) -> Bool {
  shape.content is :figure(_) or every x: Int, y: Int, foot: Foot {
    layer.face_on(foot).has(x, y)
      == (layer.room.has(x, y) and is_inked(shape, foot, size, grading, x, y))
  }
}

// A groove's face is all of its copies that has room, and a lug's is the pieces that are kept.
pub spec fn has_faces_of(
  layer: Layer,
  shape: Shape,
  job: Job,
  grading: Grading,
  removed: [RemovedLug],
) -> Bool {
  if shape.content is :figure(figure)
      and faces_of(shape, figure.loops(grading.tolerance()), grading) returns faces {
    match shape.direction {
      :raised =>
        are_trimmed(layer.face, removed, shape, faces, layer.room, layer.ground, job.lug_limits())
      :sunken => every x: Int, y: Int {
        layer.face.has(x, y) == (layer.room.has(x, y) and any face in faces { face.has(x, y) })
      }
    }
  } else {
    true
  }
}

// The face has just the pieces that the rule for lugs keeps, and each of the others is listed under
// its own copy's name, if that copy is part of the pattern.
spec fn are_trimmed(
  face: Region,
  removed: [RemovedLug],
  shape: Shape,
  tops: [Region],
  room: Region,
  ground: Ground,
  limits: Limits,
) -> Bool {
  tops.size == shape.places.size
    and (every i, top in tops {
      lugs.trim(top, room, limits) returns _
        and every removal in lugs.trim(top, room, limits).removed {
          not ground.is_in_pattern(top) or any lug in removed {
            lug.removal == removal
              and lug.name == shape.name_at(shape.places[i])
              and lug.is_partly_kept == (lugs.trim(top, room, limits).kept.size > 0)
          }
        }
    })
    and every x: Int, y: Int {
      face.has(x, y) == any top in tops {
        lugs.trim(top, room, limits) returns _
          and any piece in lugs.trim(top, room, limits).kept { piece.has(x, y) }
      }
    }
}
