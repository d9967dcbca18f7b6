// Works out the ground that a shape has to leave clear, and keeps its face far enough from it.
import parallel
import ./figures { Point }
import ./grading { Grading }
import ./jobs { Place, Shape, Stencil }
import ./region { Grid, Region }
import ./walls { Steps, wall_gap }

// The parts of the sole that hold one shape back.
pub data Ground {
  zone: Region? = none,
  clear: Region = Region.empty(),  // what's outside its zone, or in any of its channels
}

// `inside` is the sole. Ground that's off it doesn't count.
pub fn Ground.new(shape: Shape, inside: Region, grading: Grading) -> Ground {
  zone = shape.zone.map(stencil => covered_by(stencil, grading).intersection(inside))
  var barred = shape.channels.map(channel => covered_by(channel, grading))
  if zone is some(allowed) { barred.push(allowed.complement(grading.grid)) }
  Ground { zone, clear: Region.union(barred).intersection(inside) }
}

// Copies are joined this many at a time, so that long ones that overlap don't fill the memory.
const batch_size = 256

fn covered_by(stencil: Stencil, grading: Grading) -> Region {
  loops = stencil.figure.loops(grading.tolerance())
  places = stencil.places
  Region.union(parallel.filled_by(places.size.ceil_div(batch_size), batch => {
    start = batch * batch_size
    joined(loops, places[start..min(start + batch_size, places.size)], grading)
  }))
}

fn joined(loops: [List<Point>], places: [Place], grading: Grading) -> Region {
  Region.union(places.map(place => grading.fill_unbroken(loops, place.offset)))
}

// A copy that covers no pixel of the sole inside its zone is no part of the pattern.
pub fn Ground.is_in_pattern(self, face: Region) -> Bool {
  zone = @zone else return true
  not face.intersection(zone).spans.is_empty()
}

// A wall from this pixel covers the whole depth by the time it reaches clear ground.
pub spec fn Ground.has_room(self, grid: Grid, steps: Steps, depth: Int, x: Int, y: Int) -> Bool {
  not @clear.has(x, y) and wall_gap(@clear, grid, steps, x, y) >= depth
}

// Trims a face's room to where its walls end before clear ground.
pub fn Ground.set_back(self, take room: Region, grid: Grid, steps: Steps, depth: u16) -> Region {
  claim every x: Int, y: Int {
    if grid.has(x, y) {
      result.has(x, y) == ((old room).has(x, y) and @has_room(grid, steps, depth, x, y))
    }
  }

  claim (old room).has_all(result)

  if @clear.spans.is_empty() {
    prove every x: Int, y: Int { wall_gap(@clear, grid, steps, x, y) >= depth } by {
      walls.ends_within_reach(@clear, grid, steps, depth, x, y)
    }

    return room
  }

  prove every x: Int, y: Int {
    if grid.has(x, y) and @clear.has(x, y) { wall_gap(@clear, grid, steps, x, y) == 0 }
  } by {
    walls.is_level_on_face(@clear, grid, steps, x, y)
  }

  // A groove that's measured from the minimum has no depth, but its floor would still cut lugs.
  too_near = if depth == 0 { @clear } else { walls.footprint(@clear, grid, steps, depth) }
  room.intersection(too_near.complement(grid))
}
