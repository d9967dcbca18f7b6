// Works out which pixels of a shape that's raised on another have something to stand on.
//
// Each step starts from the shape's own pixels, so that its cost doesn't follow what's under it.
import parallel
import ./jobs { Shape }
import ./layers { Layer }
import ./raster { subpixels }
import ./region { Region }
import ./stacks { Stack, is_cut }
import ./tracings { Copies }

// A face's sharp tip can end this many pixels short of its corner, in rows or columns.
const slack = 2

// Curves are followed to a tenth of a pixel, so two edges that are drawn flush are closer than
// this.
const margin = subpixels / 4

// What's raised on `parent` needs that one's face, and each lug that `on` leads to from there. A
// groove's face isn't enough, since it's still there where the lug that it was cut into isn't.
spec fn is_support(shapes: [Shape], parent: Size, index: Int) -> Bool {
  index == parent or is_lug_under(shapes, parent, index)
}

spec fn is_lug_under(shapes: [Shape], above: Size, index: Int) -> Bool {
  decreases above

  shapes.get(above) is some(shape)
    and shape.parent is some(under)
    and under < above
    and ((index == under and shapes[under].direction is :raised)
      or is_lug_under(shapes, under, index))
}

fn supports_of(shapes: [Shape], parent: Size) -> List<Size> {
  claim every index: Size { result.has(index) == is_support(shapes, parent, index) }

  var supports: List<Size> = [parent], above = parent
  while shapes[above].parent is some(under) {
    invariant every index: Size {
      (supports.has(index) or is_lug_under(shapes, above, index))
        == is_support(shapes, parent, index)
    }

    if shapes[..above][under].direction is :raised { supports.push(under) }
    above = under
  }

  supports
}

// The pixel is on the face of `parent`, and on what was kept of each lug under that.
pub spec fn is_supported(shapes: [Shape], layers: [Layer], parent: Size, x: Int, y: Int) -> Bool {
  every index, layer in layers {
    layer.face.has(x, y) or not is_support(shapes, parent, index)
  }
}

// The same, but it may miss any of those by the slack.
pub spec fn is_nearly_supported(
  shapes: [Shape],
  layers: [Layer],
  parent: Size,
  x: Int,
  y: Int,
) -> Bool {
  every index, layer in layers {
    layer.face.has_near(x, y, slack) or not is_support(shapes, parent, index)
  }
}

// Returns the pixels of some lettering that can stand on `parent`.
pub fn for_lettering(
  take pixels: Region,
  shapes: [Shape],
  layers: [Layer],
  parent: Size,
) -> Region {
  claim every x: Int, y: Int {
    result.has(x, y) == ((old pixels).has(x, y) and is_supported(shapes, layers, parent, x, y))
  }

  supports = supports_of(shapes, parent)
  for done, index in supports {
    invariant every x: Int, y: Int {
      pixels.has(x, y)
        == ((old pixels).has(x, y)
          and every i, layer in layers { layer.face.has(x, y) or not supports[..done].has(i) })
    }

    pixels = pixels.intersection(layers[index].face)
  }

  pixels
}

// Returns what's left of each of a shape's lugs on the faces under it.
pub fn for_lugs(lugs: Copies, shapes: [Shape], layers: [Layer], parent: Size) -> List<Region> {
  claim result.size == lugs.faces.size
    and every i, top in lugs.faces { is_left_of(result[i], top, shapes, layers, parent) }

  tops = lugs.faces
  supports = supports_of(shapes, parent)
  parallel.filled_by(tops.size, i => {
    var left = copy tops[i]
    for done, index in supports {
      invariant every x: Int, y: Int {
        if left.has(x, y) {
          tops[i].has(x, y) and every at, layer in layers {
            layer.face.has_near(x, y, slack) or not supports[..done].has(at)
          }
        } else {
          not (tops[i].has(x, y) and is_supported(shapes, layers, parent, x, y))
        }
      }

      face = layers[index].face
      if not lies_on(face, lugs, i) { left = left.intersection(face) }
    }

    left
  })
}

// It has each pixel of the top that's supported, and none that isn't nearly so.
pub spec fn is_left_of(
  left: Region,
  top: Region,
  shapes: [Shape],
  layers: [Layer],
  parent: Size,
) -> Bool {
  every x: Int, y: Int {
    if left.has(x, y) {
      is_nearly_supported(shapes, layers, parent, x, y)
    } else {
      not (top.has(x, y) and is_supported(shapes, layers, parent, x, y))
    }
  }
}

// Returns the pixels of the lugs' tops where no groove has cut the face of `parent`. A groove that
// only runs beside that face takes nothing from a lug that's flush with it.
pub fn uncut(tops: [Region], edit stack: Stack, parent: Size) -> Region {
  claim stack.grid == (old stack).grid and identical(stack.layers, (old stack).layers)
  claim every x: Int, y: Int {
    is_top = any top in tops { top.has(x, y) }
    was_cut = is_cut(stack.layers, parent, stack.grid, x, y)
    if result.has(x, y) {
      is_top and not (was_cut and stack.layers[parent].face.has(x, y))
    } else {
      was_cut or not is_top
    }
  }

  all = Region.union(tops)
  cut = stack.cut_among(all, parent)
  lost = cut.intersection(stack.layers[parent].face)
  if lost.spans.is_empty() { return all }
  Region.union(parallel.map(tops, top => {
    if top.intersection(lost).spans.is_empty() { copy top } else { top.without(cut) }
  }))
}

// Returns whether a lug is within a face, as nearly as pixels can tell. Edges that are drawn flush
// are rounded separately, so the lug may still have pixels off the face: at its very edge, or where
// it's too narrow to have a core.
fn lies_on(face: Region, lugs: Copies, index: Size) -> Bool {
  claim every x: Int, y: Int {
    if result and lugs.faces[index].has(x, y) { face.has_near(x, y, slack) }
  }

  overhang = lugs.faces[index].without(face)
  if overhang.spans.is_empty() { return true }
  if not overhang.is_all_near(face, slack) { return false }
  vertices = lugs.vertices(index)
  reach = slack * subpixels + margin
  vertices.all(corners => corners.all(corner => face.meets(corner.centers_within(reach))))
    and raster.fill_core(vertices, lugs.grading.grid, margin)
      .intersection(overhang).spans
      .is_empty()
}
