// Keeps the layers that have been planned so far, and finds where their grooves have cut a face.
import ./jobs { Direction }
import ./layers { Layer }
import ./region { Grid, Rect, Region }
import ./walls { wall_gap }

// A groove has gone below the level of `parent` here, and the face wasn't raised over it since.
pub spec fn is_cut(layers: [Layer], parent: Size, grid: Grid, x: Int, y: Int) -> Bool {
  any groove in 0..layers.size { is_cut_by(layers, groove, parent, grid, x, y) }
}

// A raised face covers any earlier groove. A sunken one is whole only if some lug did that first.
spec fn is_cut_by(layers: [Layer], groove: Size, parent: Size, grid: Grid, x: Int, y: Int) -> Bool {
  (some(cutter), some(under)) = (layers.get(groove), layers.get(parent)) else return false
  is_filled = under.direction is :raised or any at, lug in layers {
    groove < at < parent and lug.direction is :raised and passes(lug, under.level, grid, x, y)
  }

  cutter.direction is :sunken
    and passes(cutter, under.level, grid, x, y)
    and not (groove < parent and is_filled)
}

// A groove's floor or wall is below the level, or a lug's top or wall is up to it. Lettering never
// counts, since it's in different places on the two feet.
spec fn passes(layer: Layer, level: u16, grid: Grid, x: Int, y: Int) -> Bool {
  gap = wall_gap(layer.face, grid, layer.steps, x, y)
  grid.has(x, y) and not layer.is_lettering() and match layer.direction {
    :raised => layer.level - gap >= level
    :sunken => layer.level + gap < level
  }
}

// Returns how much of a layer's wall, from its face on, passes a level.
fn height_past(layer: Layer, level: u16) -> Int {
  if layer.is_lettering() { return 0 }
  match layer.direction {
    :raised => max(Int(layer.level) - level + 1, 0)
    :sunken => max(Int(level) - layer.level, 0)
  }
}

pub type Stack {
  pub readonly grid: Grid,
  pub readonly layers: List<Layer> = [],
  highest_level: u16,       // No level is higher.
  frames: List<Rect> = [],  // around each layer's face

  // For each band of rows, the layers whose walls may reach it. So a lug looks only at what's near.
  bands: Bands = Map(),

  // Where a layer passes a level, once that's been asked. Many lugs may share one repeated groove.
  footprints: Map<(Size, u16), Region> = Map(),
}
  claim @frames.size == @layers.size and every at, layer in @layers {
    0 < layer.level <= @highest_level and layer.face.is_framed_by(@frames[at])
  }
  claim every key: (Direction, Int), at: Size {
    if is_in(@bands, key, at) { at < @layers.size and @layers[at].direction == key.0 }
  }
  claim every at, layer in @layers {
    every x: Int, y: Int {
      if @grid.has(x, y) and wall_gap(layer.face, @grid, layer.steps, x, y) < @highest_level {
        is_in(@bands, (layer.direction, band_of(y, @grid)), at)
      }
    }
  }
  claim every key, footprint in @footprints {
    key.0 < @layers.size and every x: Int, y: Int {
      footprint.has(x, y) == passes(@layers[key.0], key.1, @grid, x, y)
    }
  }

type Bands = Map<(Direction, Int), List<Size>>

spec fn is_in(bands: Bands, key: (Direction, Int), at: Size) -> Bool {
  bands.get(key) is some(band) and band.has(at)
}

// This changes only the speed. More bands hold fewer layers each, but a long layer is in more.
const band_count = 256

// Rows that are off the grid go with its first band or its last.
fn band_of(y: Int, grid: Grid) -> Int {
  (y / (grid.height / band_count + 1)).clamp(0, band_count - 1)
}

proof fn bands_are_in_order(rect: Rect, grid: Grid) {
  claim every x: Int, y: Int {
    if rect.has(x, y) {
      band_of(rect.first_row, grid) <= band_of(y, grid) <= band_of(rect.last_row, grid)
    }
  }
}

pub fn Stack.new(grid: Grid, highest_level: u16) -> Stack {
  claim result.grid == grid and result.layers.is_empty()

  Stack { grid, highest_level }
}

// The levels that will be asked about aren't known yet, so the layer goes into every band that the
// tallest possible wall would reach.
pub fn Stack.push(edit self, take layer: Layer) {
  require 0 < layer.level <= @highest_level
  claim @grid == old @grid and identical(@layers, old @layers + [old layer])

  frame = layer.face.frame()
  reach = walls.reach(frame, layer.steps, @highest_level)
  proof walls.ends_in_rect(layer.face, frame, @grid, layer.steps, @highest_level)
  add_to_bands(edit @bands, layer.direction, @layers.size, reach, @grid)
  @frames.push(frame)
  @layers.push(layer)
}

fn add_to_bands(edit bands: Bands, direction: Direction, at: Size, reach: Rect, grid: Grid) {
  claim every key: (Direction, Int), each: Size {
    is_in(bands, key, each)
      == (is_in(old bands, key, each)
        or (each == at
          and key.0 == direction
          and band_of(reach.first_row, grid) <= key.1 <= band_of(reach.last_row, grid)))
  }

  for band in band_of(reach.first_row, grid)..band_of(reach.last_row, grid) + 1 {
    invariant every key: (Direction, Int), each: Size {
      is_in(bands, key, each)
        == (is_in(old bands, key, each)
          or (each == at and key.0 == direction and band_of(reach.first_row, grid) <= key.1 < band))
    }

    bands.get_or_insert((direction, band), []).push(at)
  }
}

pub fn Stack.into_layers(take self) -> List<Layer> { take @layers }

// Returns those of the pixels where grooves have cut below the face of `parent`.
pub fn Stack.cut_among(edit self, pixels: Region, parent: Size) -> Region {
  claim @grid == old @grid and identical(@layers, old @layers)
  claim every x: Int, y: Int {
    result.has(x, y) == (pixels.has(x, y) and is_cut(@layers, parent, @grid, x, y))
  }

  var pieces = List<Region>()
  grooves = @near(pixels, :sunken, @layers[parent].level)
  for done, groove in grooves {
    invariant @grid == old @grid and identical(@layers, old @layers)
    invariant pieces.size == done and every i, piece in pieces {
      every x: Int, y: Int {
        piece.has(x, y)
          == (pixels.has(x, y) and is_cut_by(@layers, grooves[i], parent, @grid, x, y))
      }
    }

    pieces.push(@cut_by(groove, pixels, parent))
  }

  Region.union(pieces)
}

// Returns those of the pixels where this one groove has cut below the face of `parent`.
fn Stack.cut_by(edit self, groove: Size, pixels: Region, parent: Size) -> Region {
  proved require groove < @layers.size and @layers[groove].direction is :sunken
  claim @grid == old @grid and identical(@layers, old @layers)
  claim every x: Int, y: Int {
    result.has(x, y) == (pixels.has(x, y) and is_cut_by(@layers, groove, parent, @grid, x, y))
  }

  // A groove that came after the face cuts it for good. Whatever fills it is another shape's
  // rubber.
  level = @layers[parent].level
  if groove >= parent { return @passed_by(groove, pixels, level) }

  // Raising a face fills any groove that was there.
  if @layers[parent].direction is :raised { return Region.empty() }

  // Sinking a face adds no rubber, so a deeper groove is still open unless a lug had filled it.
  below = @passed_by(groove, pixels, level)
  lugs = @near(below, :raised, level).filter(lug => groove < lug < parent)
  var fills = List<Region>()
  for done, lug in lugs {
    invariant fills.size == done and every i, fill in fills {
      every x: Int, y: Int {
        fill.has(x, y) == (below.has(x, y) and passes(@layers[lugs[i]], level, @grid, x, y))
      }
    }

    fills.push(@passed_by(lug, below, level))
  }

  below.without(Region.union(fills))
}

// Returns the raised or the sunken layers that may pass the level at any of the pixels.
fn Stack.near(self, pixels: Region, direction: Direction, level: u16) -> List<Size> {
  proved require 0 < level <= @highest_level
  claim every at in result { at < @layers.size and @layers[at].direction == direction }
  claim every at, layer in @layers {
    every x: Int, y: Int {
      if layer.direction == direction and pixels.has(x, y) and passes(layer, level, @grid, x, y) {
        result.has(at)
      }
    }
  }

  frame = pixels.frame()
  proof bands_are_in_order(frame, @grid)
  var found = Set<Size>()
  for index in band_of(frame.first_row, @grid)..band_of(frame.last_row, @grid) + 1 {
    invariant every at in found { at < @layers.size and @layers[at].direction == direction }
    invariant every at, layer in @layers {
      every x: Int, y: Int {
        if layer.direction == direction and pixels.has(x, y) and passes(layer, level, @grid, x, y) {
          found.has(at) or band_of(y, @grid) >= index
        }
      }
    }

    band = @bands.get((direction, index)) else continue
    found.extend(band.filter(at => @reach(at, level) is some(reach) and reach.overlaps(frame)))
  }

  // The pixels may be many lugs with a wide frame, so a layer that's between them is dropped here.
  found.keys().filter(at => @reach(at, level) is some(reach) and pixels.meets(reach))
}

// Returns a rectangle around wherever a layer passes the level, or none if it can't.
fn Stack.reach(self, at: Size, level: u16) -> Rect? {
  claim every x: Int, y: Int {
    if passes(@layers[at], level, @grid, x, y) { result is some(reach) and reach.has(x, y) }
  }

  layer = @layers[at]
  height = u16(height_past(layer, level))
  if height == 0 { return none }
  reach = walls.reach(@frames[at], layer.steps, height)
  proof walls.ends_in_rect(layer.face, @frames[at], @grid, layer.steps, height)
  reach
}

// Returns those of the pixels where a layer passes the level.
fn Stack.passed_by(edit self, at: Size, pixels: Region, level: u16) -> Region {
  claim @grid == old @grid and identical(@layers, old @layers)
  claim every x: Int, y: Int {
    result.has(x, y) == (pixels.has(x, y) and passes(@layers[at], level, @grid, x, y))
  }

  layer = @layers[at]
  footprint = @footprints.get_or_insert_by((at, level), () => {
    walls.footprint(layer.face, @grid, layer.steps, u16(height_past(layer, level)))
  })

  pixels.intersection(footprint)
}
