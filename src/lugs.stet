// Decides which lugs are too small to keep once the outline has trimmed them.
import ./region { Region }

// What's left of one lug's top, in connected pieces.
pub data Trimmed { kept: List<Region>, removed: List<Region> }

// `room` is where the sole can be as thick as the lug, and `smallest` is an area in pixels. A lug
// that's untouched is as its designer meant it, so it's kept however small it is.
pub fn trim(top: Region, room: Region, smallest: Int) -> Trimmed {
  claim every piece in result.kept { piece == top or piece.area() >= smallest }
  claim every piece in result.removed { piece.spans.is_empty() or piece.area() < smallest }

  // No piece goes missing from both lists.
  claim if top.intersection(room) != top and not top.intersection(room).spans.is_empty() {
    every piece in top.intersection(room).pieces() {
      result.kept.has(piece) or result.removed.has(piece)
    }
  }

  remains = top.intersection(room)

  // An empty piece stands for the lug, so that it's still listed.
  if remains.spans.is_empty() { return Trimmed { kept: [], removed: [remains] } }
  if remains == top { return Trimmed { kept: [remains], removed: [] } }
  pieces = remains.pieces()
  Trimmed {
    kept: pieces.filter(piece => piece.area() >= smallest),
    removed: pieces.filter(piece => piece.area() < smallest),
  }
}
