// Works out which pixels of a shape that's raised on another have something to stand on.
//
// Each step starts from the shape's own pixels, so that its cost doesn't follow what's under it.
import ./jobs { Shape }
import ./plans { Layer }
import ./region { Region }

// What's raised on `parent` needs that one's face, and each lug that `on` leads to from there. A
// groove's face isn't enough, since it's still there where the lug that it was cut into isn't.
spec fn is_support(shapes: [Shape], parent: Size, index: Int) -> Bool {
  index == parent or is_lug_under(shapes, parent, index)
}

spec fn is_lug_under(shapes: [Shape], above: Size, index: Int) -> Bool {
  decreases above

  shapes.get(above) is some(shape)
    and shape.parent is some(under)
    and under < above
    and ((index == under and shapes[under].direction is :raised)
      or is_lug_under(shapes, under, index))
}

fn supports_of(shapes: [Shape], parent: Size) -> List<Size> {
  claim every index: Size { result.has(index) == is_support(shapes, parent, index) }

  var supports: List<Size> = [parent], above = parent
  while shapes[above].parent is some(under) {
    invariant every index: Size {
      (supports.has(index) or is_lug_under(shapes, above, index))
        == is_support(shapes, parent, index)
    }

    if shapes[..above][under].direction is :raised { supports.push(under) }
    above = under
  }

  supports
}

// The pixel is on the face of `parent`, and on what was kept of each lug under that.
pub spec fn is_supported(shapes: [Shape], layers: [Layer], parent: Size, x: Int, y: Int) -> Bool {
  every index, layer in layers {
    layer.face.has(x, y) or not is_support(shapes, parent, index)
  }
}

// Returns the pixels that can stand on `parent`.
pub fn supported(take pixels: Region, shapes: [Shape], layers: [Layer], parent: Size) -> Region {
  claim every x: Int, y: Int {
    result.has(x, y) == ((old pixels).has(x, y) and is_supported(shapes, layers, parent, x, y))
  }

  supports = supports_of(shapes, parent)
  for done, index in supports {
    invariant every x: Int, y: Int {
      pixels.has(x, y)
        == ((old pixels).has(x, y)
          and every i, layer in layers { layer.face.has(x, y) or not supports[..done].has(i) })
    }

    pixels = pixels.intersection(layers[index].face)
  }

  pixels
}
