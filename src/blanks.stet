// Works out the outline in one size, and the room that its slope leaves for shapes.
import parallel
import ./grading { Grading, Undrawable }
import ./jobs { Job, ShoeSize }
import ./layers { Layer }
import ./region { Grid, Region }
import ./slab { Slab }
import ./walls { Steps, wall_gap }

// A sole that has no shapes on it yet.
pub type Blank {
  pub readonly size: ShoeSize,
  pub readonly grading: Grading,
  pub readonly inside: Region,  // the pixels that the outline covers
  pub readonly edge: Layer,     // Its face is all the other pixels.
  rooms: Map<u16, Region>,
}
  claim @grading.grid == @size.grid and @inside.is_within(@size.grid)
  claim every x: Int, y: Int {
    @edge.face.has(x, y) == (@size.grid.has(x, y) and not @inside.has(x, y))
  }
  claim every level, room in @rooms {
    every x: Int, y: Int {
      room.has(x, y) == is_clear_of_edge(@edge, @size.grid, level, x, y)
    }
  }

// It sinks to the plain sole, at the outline's slope.
pub spec fn is_edge(edge: Layer, job: Job) -> Bool {
  edge.direction is :sunken
    and edge.level == job.base
    and not edge.is_lettering()
    and edge.steps == Steps(job.outline.slope, job.pixel)
}

// The pixel is inside the outline, where the edge's wall is at least as high as the level.
pub spec fn is_clear_of_edge(edge: Layer, grid: Grid, level: u16, x: Int, y: Int) -> Bool {
  grid.has(x, y)
    and not edge.face.has(x, y)
    and level <= edge.level + wall_gap(edge.face, grid, edge.steps, x, y)
}

pub fn Blank.new(job: Job, size: ShoeSize) -> Blank {
  claim if succeeds {
    identical(result.size, size)
      and identical(result.grading, Grading(job, size))
      and is_edge(result.edge, job)
  }

  claim if succeeds and Grading(job, size).fill([job.outline.points]) returns outlined {
    result.inside == outlined
  }

  grading = Grading(job, size)
  inside = grading.fill([job.outline.points]) catch _ { fail Undrawable.too_far("the outline") }
  if inside.spans.is_empty() { fail Undrawable.no_sole }
  edge = Layer {
    direction: :sunken,
    level: job.base,
    steps: Steps(job.outline.slope, job.pixel),
    face: inside.complement(size.grid),
  }

  rooms = rooms_by_level(job, edge, inside, size.grid)
  Blank { size, grading, inside, edge, rooms }
}

// Returns where the outline leaves room for a face at this level, which has to be some shape's.
pub fn Blank.room_at(self, level: u16) -> Region {
  claim every x: Int, y: Int {
    result.has(x, y) == is_clear_of_edge(@edge, @size.grid, level, x, y)
  }

  @rooms.get(level) else panic("every shape's level has a room")
}

// Returns where a face at each shape's level fits: inside the outline, and clear of the edge's
// wall.
fn rooms_by_level(job: Job, edge: Layer, inside: Region, grid: Grid) -> Map<u16, Region> {
  proved require edge.level == job.base
  claim every level, room in result {
    every x: Int, y: Int {
      room.has(x, y)
        == (grid.has(x, y)
          and inside.has(x, y)
          and level <= job.base + wall_gap(edge.face, grid, edge.steps, x, y))
    }
  }

  levels = Set.of(job.shapes.map(shape => shape.level)).keys()
  var thickest = Slab(grid, job.thickest(), job.base)
  thickest.sink(edge.face, edge.level, edge.steps)
  Map.of_pairs(parallel.map(levels, level => {
    (level, Region.with_values(thickest.rows, level, 65_535).intersection(inside))
  }))
}
