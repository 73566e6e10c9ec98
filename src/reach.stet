// The operator's setting for what counts as nearby.
import settings
import ./layout { Centimeters, max_centimeters }

// How far away a bin can be, and still be nearby.
pub data Reach { cm: Centimeters }

pub fn reach_from_env() -> Reach {
  Reach { cm: settings.int("NEARBY_CM", 0, max_centimeters) else 150 }
}

// Returns the one that main has given.
pub fn configured_reach() -> Centimeters { settings.Given<Reach>.get().cm }
