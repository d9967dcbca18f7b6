// Works out the ground that a shape has to leave clear, and keeps its face far enough from it.
import parallel
import ./figures { Point }
import ./grading { Grading }
import ./jobs { Place, Shape, Stencil }
import ./region { Grid, Region }
import ./walls { Steps, wall_gap }

// The parts of the sole that hold one shape back.
pub data Ground {
  zone: Region? = none,
  clear: Region = Region.empty(),  // what's outside its zone, or in any of its channels
}

// `inside` is the sole. Ground that's off it doesn't count.
pub spec fn Ground.is_for(self, shape: Shape, inside: Region, grading: Grading) -> Bool {
  opaque

  (@zone is none) == (shape.zone is none) and every x: Int, y: Int {
    is_in_zone = if shape.zone is some(zone) { covers(zone, grading, x, y) } else { true }
    is_in_channel = any channel in shape.channels { covers(channel, grading, x, y) }
    @clear.has(x, y) == (inside.has(x, y) and (is_in_channel or not is_in_zone))
      and if @zone is some(zoned) {
        zoned.has(x, y) == (inside.has(x, y) and is_in_zone)
      } else {
        true
      }
  }
}

spec fn covers(stencil: Stencil, grading: Grading, x: Int, y: Int) -> Bool {
  stencil.figure.loops(grading.tolerance()) returns _ and any place in stencil.places {
    copy_covers(stencil.figure.loops(grading.tolerance()), place, grading, x, y)
  }
}

spec fn copy_covers(loops: [List<Point>], place: Place, grading: Grading, x: Int, y: Int) -> Bool {
  grading.fill_unbroken(loops, place.offset) returns face and face.has(x, y)
}

pub fn Ground.new(shape: Shape, inside: Region, grading: Grading) -> Ground {
  proved require inside.is_within(grading.grid)
  claim if succeeds { result.is_for(shape, inside, grading) }

  zone = shape.zone.map(stencil => covered_by(stencil, grading).intersection(inside))
  var barred = shape.channels.map(channel => covered_by(channel, grading))
  if zone is some(allowed) { barred.push(allowed.complement(grading.grid)) }
  Ground { zone, clear: Region.union(barred).intersection(inside) }
}

// Copies are joined this many at a time, so that long ones that overlap don't fill the memory.
const batch_size = 256

fn covered_by(stencil: Stencil, grading: Grading) -> Region {
  claim if succeeds {
    every x: Int, y: Int { result.has(x, y) == covers(stencil, grading, x, y) }
  }

  loops = stencil.figure.loops(grading.tolerance())
  places = stencil.places
  batches = parallel.filled_by(places.size.ceil_div(batch_size), batch => {
    joined(loops, places, batch, grading)
  })

  prove every batch, region in batches {
    every x: Int, y: Int {
      region.has(x, y) == batch_covers(loops, places, batch, grading, x, y)
    }
  }

  prove every i, place in places {
    every x: Int, y: Int {
      if copy_covers(loops, place, grading, x, y) { batches[i / batch_size].has(x, y) }
    }
  }

  Region.union(batches)
}

spec fn batch_covers(
  loops: [List<Point>],
  places: [Place],
  batch: Int,
  grading: Grading,
  x: Int,
  y: Int,
) -> Bool {
  any i, place in places {
    i / batch_size == batch and copy_covers(loops, place, grading, x, y)
  }
}

fn joined(loops: [List<Point>], places: [Place], batch: Int, grading: Grading) -> Region {
  claim if succeeds {
    every x: Int, y: Int {
      result.has(x, y) == batch_covers(loops, places, batch, grading, x, y)
    }
  }

  start = batch * batch_size
  some_places = places[start..min(start + batch_size, places.size)]
  Region.union(some_places.map(place => grading.fill_unbroken(loops, place.offset)))
}

// A copy that covers no pixel of the sole inside its zone is no part of the pattern.
pub fn Ground.is_in_pattern(self, face: Region) -> Bool {
  claim result
    == if @zone is some(zoned) {
      any x: Int, y: Int { face.has(x, y) and zoned.has(x, y) }
    } else {
      true
    }

  zone = @zone else return true
  both = face.intersection(zone)
  prove if both.spans.first() is some(span) { both.has(span.start, span.y) }
  not both.spans.is_empty()
}

// A wall from this pixel covers the whole depth by the time it reaches clear ground.
pub spec fn Ground.has_room(self, grid: Grid, steps: Steps, depth: Int, x: Int, y: Int) -> Bool {
  not @clear.has(x, y) and wall_gap(@clear, grid, steps, x, y) >= depth
}

// Trims a face's room to where its walls end before clear ground.
pub fn Ground.set_back(self, take room: Region, grid: Grid, steps: Steps, depth: u16) -> Region {
  claim every x: Int, y: Int {
    if grid.has(x, y) {
      result.has(x, y) == ((old room).has(x, y) and @has_room(grid, steps, depth, x, y))
    }
  }

  claim (old room).has_all(result)

  if @clear.spans.is_empty() {
    prove every x: Int, y: Int { wall_gap(@clear, grid, steps, x, y) >= depth } by {
      walls.ends_within_reach(@clear, grid, steps, depth, x, y)
    }

    return room
  }

  // A groove that's measured from the minimum has no depth, but its floor would still cut lugs.
  too_near = if depth == 0 { @clear } else { walls.footprint(@clear, grid, steps, depth) }
  room.intersection(too_near.complement(grid))
}
