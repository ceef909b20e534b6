// Measures how much of its area an accepted show uses.
import ./area { Fence, Side }
import ./fleet { Fleet }
import ./schedule { Performance }

// These cover every drone on every tick, and are rounded down.
pub data Margins { highest: Int, nearest_to_fence: Int? }

// The flights have to be inside the fence, where the nearest side is the one whose line is nearest.
pub fn Margins.of(performance: Performance, fence: Fence?) -> Margins {
  sides = fence?.sides else List<Side>()
  var fleet = Fleet(performance.flights), highest = 0
  var clearances = List.filled(sides.size, Int.max_value())
  for tick in 0..=performance.last_tick() {
    fleet.advance_to(tick)
    for at in fleet.positions { highest = max(highest, at.z) }
    for index, edit least in clearances {
      side = sides[index]
      for at in fleet.positions { least = min(least, side.clearance(at)) }
    }
  }

  distances = List.filled_by(sides.size, index => distance(sides[index], clearances[index]))
  Margins { highest, nearest_to_fence: distances.min() }
}

fn distance(side: Side, clearance: Int) -> Int {
  require clearance >= 0

  Int(i128(clearance) * clearance / side.length_squared()).isqrt()
}
