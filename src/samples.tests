// Short ways for tests to describe a sculpture. Lengths are in whole centimetres.
import ./plan { Bucket, Direction, Plan, Rate, Spout, micrometres_per_cm }

pub fn spout(x: Int, height: Int, drops: Int = 1, ms: Int = 1000) -> Spout {
  Spout {
    name: "tap",
    x: x * micrometres_per_cm,
    height: height * micrometres_per_cm,
    rate: Rate { drops, ms },
  }
}

// It's 20 cm wide, so its mouth is 5 cm above its pivot, and its lip is 5 cm below.
pub fn bucket(
  x: Int,
  height: Int,
  capacity: Int = 3,
  pours: Direction = :right,
  tip_ms: Int = 400,
  return_ms: Int = 800,
) -> Bucket {
  Bucket {
    name: "cup",
    x: x * micrometres_per_cm,
    height: height * micrometres_per_cm,
    width: 20 * micrometres_per_cm,
    capacity,
    pours,
    tip_ms,
    return_ms,
  }
}

pub fn plan_of(take spouts: List<Spout>, take buckets: List<Bucket>) -> Plan {
  Plan { title: "Sample", spouts, buckets }
}
