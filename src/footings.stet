// Works out a shape's footing: those of its pixels that have something to stand on, when it's
// raised on another shape. `parent` is the position of that shape's layer.
//
// Each step starts from the shape's own pixels, so that its cost doesn't follow what's under it.
import parallel
import ./layers { Layer }
import ./raster { subpixels }
import ./region { Grid, Region }
import ./stacks { Stack, is_cut }
import ./tracings { Copies, Tracing }

// Edges that are drawn flush are rounded to pixels separately, so a lug's very edge may be 2.25
// pixels off a face and still count as on it. A face's sharp tip can end two pixels short of its
// corner. The quarter is for curves, each of which is followed to a tenth of a pixel.
const allowance = subpixels * 9 / 4

// One pixel's center is a whole number of rows and columns from another's.
const allowance_in_whole_pixels = allowance / subpixels

// A lug's very edge is its corners, and the pixels whose centers are this close to its sides. The
// rest is its core, which rounding alone can't put off a face.
const edge_width = subpixels / 4

pub fn footing_of(tracing: Tracing, edit stack: Stack, parent: Size) -> Region {
  claim stack.grid == (old stack).grid and identical(stack.layers, (old stack).layers)
  claim match tracing {
    :figure(lugs) => is_footing_of_lugs(result, lugs.faces, stack.layers, parent, stack.grid)
    :lettering(right, left) => every x: Int, y: Int {
      result.has(x, y)
        == ((right.has(x, y) or left.has(x, y)) and is_supported(stack.layers, parent, x, y))
    }
  }

  match tracing {
    :figure(lugs) => {
      tops = supported_tops(lugs, stack.layers, parent)
      uncut(tops, edit stack, parent)
    }

    // Lettering gets no allowance, and grooves don't trim it.
    :lettering(right, left) => supported_pixels(Region.union([right, left]), stack.layers, parent)
  }
}

// A lug is allowed a little for rounding, but can't stand where its face has been cut. It loses no
// pixel for any other reason.
pub spec fn is_footing_of_lugs(
  footing: Region,
  tops: [Region],
  layers: [Layer],
  parent: Size,
  grid: Grid,
) -> Bool {
  every x: Int, y: Int {
    was_cut = is_cut(layers, parent, grid, x, y)
    if footing.has(x, y) {
      is_nearly_supported(layers, parent, x, y)
        and not (was_cut and layers.get(parent) is some(under) and under.face.has(x, y))
    } else {
      was_cut or not is_supported(layers, parent, x, y) or not any top in tops { top.has(x, y) }
    }
  }
}

// The pixel is on the face of `parent`, and on what was kept of each lug under that.
pub spec fn is_supported(layers: [Layer], parent: Size, x: Int, y: Int) -> Bool {
  every index, layer in layers {
    layer.face.has(x, y) or not is_support(layers, parent, index)
  }
}

// The same, but it may miss any of those by two rows and columns.
spec fn is_nearly_supported(layers: [Layer], parent: Size, x: Int, y: Int) -> Bool {
  every index, layer in layers {
    layer.face.has_near(x, y, 2) or not is_support(layers, parent, index)
  }
}

// What's raised on `parent` needs that one's face, and each lug that `on` leads to from there. A
// groove's face isn't enough, since it's still there where the lug that it was cut into isn't.
spec fn is_support(layers: [Layer], parent: Size, index: Int) -> Bool {
  index == parent or is_lug_under(layers, parent, index)
}

spec fn is_lug_under(layers: [Layer], above: Size, index: Int) -> Bool {
  decreases above

  layers.get(above) is some(layer)
    and layer.parent is some(under)
    and under < above
    and ((index == under and layers[under].direction is :raised)
      or is_lug_under(layers, under, index))
}

fn supports_of(layers: [Layer], parent: Size) -> List<Size> {
  claim every index: Size { result.has(index) == is_support(layers, parent, index) }

  var supports: List<Size> = [parent], above = parent
  while layers[above].parent is some(under) {
    invariant every index: Size {
      (supports.has(index) or is_lug_under(layers, above, index))
        == is_support(layers, parent, index)
    }

    if layers[..above][under].direction is :raised { supports.push(under) }
    above = under
  }

  supports
}

// Returns just those of the pixels that are on every support.
fn supported_pixels(take pixels: Region, layers: [Layer], parent: Size) -> Region {
  claim every x: Int, y: Int {
    result.has(x, y) == ((old pixels).has(x, y) and is_supported(layers, parent, x, y))
  }

  supports = supports_of(layers, parent)
  for done, index in supports {
    invariant every x: Int, y: Int {
      pixels.has(x, y)
        == ((old pixels).has(x, y)
          and every i, layer in layers { layer.face.has(x, y) or not supports[..done].has(i) })
    }

    pixels = pixels.intersection(layers[index].face)
  }

  pixels
}

// Returns each lug's top, trimmed to every support that it overhangs by more than the allowance.
fn supported_tops(lugs: Copies, layers: [Layer], parent: Size) -> List<Region> {
  claim result.size == lugs.faces.size
    and every i, top in lugs.faces { is_supported_part(result[i], top, layers, parent) }

  supports = supports_of(layers, parent)
  parallel.filled_by(lugs.faces.size, i => {
    var standing = copy lugs.faces[i]
    for done, index in supports {
      invariant every x: Int, y: Int {
        if standing.has(x, y) {
          lugs.faces[i].has(x, y) and every at, layer in layers {
            layer.face.has_near(x, y, allowance_in_whole_pixels) or not supports[..done].has(at)
          }
        } else {
          not (lugs.faces[i].has(x, y) and is_supported(layers, parent, x, y))
        }
      }

      face = layers[index].face
      if not lies_on(face, lugs, i) { standing = standing.intersection(face) }
    }

    standing
  })
}

// It has each pixel of the top that's supported, and none that isn't nearly so.
spec fn is_supported_part(standing: Region, top: Region, layers: [Layer], parent: Size) -> Bool {
  every x: Int, y: Int {
    if standing.has(x, y) {
      is_nearly_supported(layers, parent, x, y)
    } else {
      not (top.has(x, y) and is_supported(layers, parent, x, y))
    }
  }
}

// Returns whether one of the lugs is within a face, as nearly as pixels can tell. Its core has to
// be on the face, and its very edge within the allowance.
fn lies_on(face: Region, lugs: Copies, index: Size) -> Bool {
  claim every x: Int, y: Int {
    if result and lugs.faces[index].has(x, y) { face.has_near(x, y, allowance_in_whole_pixels) }
  }

  overhang = lugs.faces[index].without(face)
  if overhang.spans.is_empty() { return true }
  if not overhang.is_all_near(face, allowance_in_whole_pixels) { return false }

  // The lug's own sharp corners can be well beyond its last pixels.
  vertices = lugs.vertices(index)
  are_corners_near = vertices.all(corners => {
    corners.all(corner => face.meets(corner.centers_within(allowance)))
  })

  if not are_corners_near { return false }
  core = raster.fill_core(vertices, lugs.grading.grid, edge_width)
  core.intersection(overhang).spans.is_empty()
}

// Returns the pixels of the lugs' tops where no groove has cut the face of `parent`.
fn uncut(tops: [Region], edit stack: Stack, parent: Size) -> Region {
  claim stack.grid == (old stack).grid and identical(stack.layers, (old stack).layers)
  claim every x: Int, y: Int {
    is_top = any top in tops { top.has(x, y) }
    was_cut = is_cut(stack.layers, parent, stack.grid, x, y)
    if result.has(x, y) {
      is_top and not (was_cut and stack.layers[parent].face.has(x, y))
    } else {
      was_cut or not is_top
    }
  }

  all = Region.union(tops)
  over_grooves = stack.cut_among(all, parent)

  // A flush lug's very edge may hang over a groove that only runs beside the face. That mustn't
  // count as trimming, or a small lug would be removed. So only a cut in the face itself counts.
  cut_from_face = over_grooves.intersection(stack.layers[parent].face)
  if cut_from_face.spans.is_empty() { return all }

  // A lug that is cut loses all that's over a groove, on the face or off it. Otherwise its very
  // edge would be left standing across the groove.
  Region.union(parallel.map(tops, top => {
    is_whole = top.intersection(cut_from_face).spans.is_empty()
    if is_whole { copy top } else { top.without(over_grooves) }
  }))
}
