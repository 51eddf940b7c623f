import json { Json }
import ./balance { Stance }
import ./nerves { Nerves }
import ./official { Official }
import ./pose { Pose }
import ./traffic { Traffic }

// One tick of the parade, with all that a panel shows of it.
pub data Snapshot is Json {
  tick: Int,
  pose: Pose,
  tangle: Int,

  // The poses that he passed through on the way, oldest first. A panel's arrows follow them.
  run_up: [Pose; 2],
  nerves: Nerves,
  stance: Stance,
  topple: F64,
  traffic: Traffic,
  is_in_unison: Bool,
  official: Official? = none,
}
