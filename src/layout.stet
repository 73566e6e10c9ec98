// Where bins are, and which are near each other.
import json { Json }

pub const max_centimeters = 1_000_000

pub type Centimeters = Int where 0 <= it <= max_centimeters

// `across_cm` tells the two sides of an aisle apart.
pub data Position {
  aisle: Text,
  along_cm: Centimeters,
  across_cm: Centimeters,
  height_cm: Centimeters,
}

pub Position is Json

// Bins in different aisles may be back to back, but a picker can't reach one from the other.
pub fn is_nearby(here: Position, there: Position, reach: Centimeters) -> Bool {
  claim if here == there { result }

  along = here.along_cm - there.along_cm
  across = here.across_cm - there.across_cm
  up = here.height_cm - there.height_cm
  here.aisle == there.aisle and along * along + across * across + up * up <= reach * reach
}
