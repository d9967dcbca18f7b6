// What one shape comes to in one size, once it has been trimmed.
import ./grounds { Ground }
import ./jobs { Direction, Foot }
import ./region { Region }
import ./walls { Steps }

// A flat face to raise or sink to a level, and the slope of the walls around it.
pub data Layer {
  direction: Direction,
  level: u16,
  steps: Steps,
  parent: Size? = none,  // the earlier layer that its shape is `on`
  face: Region,
  left_face: Region? = none,  // Only lettering has one. It's drawn before the left is mirrored.
  room: ProofOnly<Region> = proof_only(Region.empty()),  // what its faces were trimmed to
  ground: ProofOnly<Ground> = proof_only(Ground {}),
  footing: ProofOnly<Region> = proof_only(Region.empty()),  // where it stands on another shape
}

pub fn Layer.is_lettering(self) -> Bool { @left_face is not none }

pub spec fn Layer.face_on(self, foot: Foot) -> Region {
  if foot is :left and @left_face is some(backward) { backward } else { @face }
}
