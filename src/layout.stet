// Where bins are, and which are near each other.
import json { Json }

pub const max_centimeters = 1_000_000

pub type Centimeters = Int where 0 <= it <= max_centimeters

// `across_cm` tells the two sides of an aisle apart.
pub data Position {
  aisle: Text,
  along_cm: Centimeters,
  across_cm: Centimeters,
  height_cm: Centimeters,
}

pub Position is Json

// What README.md calls nearby. Claims use this, so that they share no code with what they judge.
pub spec fn is_within_reach(here: Position, there: Position, reach: Int) -> Bool {
  here.aisle == there.aisle
    and squared(here.along_cm - there.along_cm)
        + squared(here.across_cm - there.across_cm)
        + squared(here.height_cm - there.height_cm)
      <= squared(reach)
}

spec fn squared(length: Int) -> Int { length * length }

// Bins in different aisles may be back to back, but a picker can't reach one from the other.
pub fn is_nearby(here: Position, there: Position, reach: Centimeters) -> Bool {
  claim result == is_within_reach(here, there, reach)
  claim if here == there { result }

  // A bin isn't overlooked if a hand could get there even by going along, then across and then up.
  spec gap_along = (here.along_cm - there.along_cm).abs()
  spec gap_across = (here.across_cm - there.across_cm).abs()
  spec gap_up = (here.height_cm - there.height_cm).abs()
  claim if here.aisle == there.aisle and gap_along + gap_across + gap_up <= reach { result }

  // It never counts if it's in another aisle, or out of reach in any one direction.
  claim if result {
    here.aisle == there.aisle and gap_along <= reach and gap_across <= reach and gap_up <= reach
  }

  proof straight_line_bounds(gap_along, gap_across, gap_up, reach)
  along = here.along_cm - there.along_cm
  across = here.across_cm - there.across_cm
  up = here.height_cm - there.height_cm
  here.aisle == there.aisle and along * along + across * across + up * up <= reach * reach
}

pub proof fn being_nearby_is_mutual(here: Position, there: Position, reach: Centimeters) {
  claim is_nearby(here, there, reach) == is_nearby(there, here, reach)
}

// A box's diagonal is no shorter than any of its sides, and no longer than all three together.
proof fn straight_line_bounds(along: Int, across: Int, up: Int, reach: Int) {
  require along >= 0, across >= 0, up >= 0, reach >= 0

  spec is_reached = squared(along) + squared(across) + squared(up) <= squared(reach)
  claim if along + across + up <= reach { is_reached }
  claim if is_reached { along <= reach and across <= reach and up <= reach }
}
