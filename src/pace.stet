// Compares one tick's step with the three speed limits, to say which it breaks most and how badly.
import ./show { Limits, Speed }
import ./space { Vector, ticks_per_second }

pub type Motion = flies | climbs | descends

// One kind of motion in a step, and the limit on it.
pub data Pace { motion: Motion, speed_squared: Int, limit: Speed }

// This is more than any limit's square, so rounding can't make two speeds of one kind tie.
const strain_scale: i128 = 1 << 36

// Returns a number that grows with the ratio of the speed to its limit.
pub fn Pace.strain(self) -> i128 { strain_scale * @speed_squared / (@limit * @limit) }

// Returns the motion that's furthest over its limit, or a vertical one if there's a tie.
pub fn Pace.worst(step: Vector, limits: Limits) -> Pace {
  velocity = step.scaled(ticks_per_second, 1)
  overall = Pace { motion: :flies, speed_squared: velocity.length_squared(), limit: limits.speed }
  speed_squared = velocity.z * velocity.z
  vertical = if velocity.z > 0 {
    Pace { motion: :climbs, speed_squared, limit: limits.climb }
  } else {
    Pace { motion: :descends, speed_squared, limit: limits.descent }
  }

  if overall.strain() > vertical.strain() { overall } else { vertical }
}
