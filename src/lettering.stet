// Lays lettering out so that it reads correctly on each sole.
import ./figures { Point }
import ./font
import ./jobs { Foot, Lettering, ShoeSize }

// Returns loops in the design's coordinates, which are the right sole's. The left sole is drawn in
// those too and then mirrored, so its lettering is written backward here, within the same box.
pub fn loops(
  lettering: Lettering,
  size: ShoeSize,
  foot: Foot,
  tolerance: F64,
) -> List<List<Point>> {
  radians = (lettering.turn % 360.0).to_radians()
  font.loops(lettering.text_for(size), lettering.height, tolerance).map(points => {
    points.map(point => {
      written = match foot {
        :right => point
        :left => Point { x: -point.x, y: point.y }
      }

      written.turned(radians).plus(lettering.center)
    })
  })
}
