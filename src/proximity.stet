// Finds drones that are too close, without comparing every pair on every tick.
//
// A survey notes where each drone is, which is its anchor, and lists the pairs whose anchors are
// within three separations along every axis. While each drone stays within one separation of its
// anchor, no other pair can be too close. Once one strays, there's a new survey.
import ./show { Separation }
import ./space { Point }

// Two drones' indexes, the lower one first.
pub data NearMiss { first: Size, second: Size, distance_squared: Int }

pub type Watch {
  pub readonly separation: Separation,
  anchors: List<Point>,
  neighbors: List<List<u32>>,  // For each drone, the ones before it whose anchors are near its own.
}

pub fn Watch.new(separation: Separation) -> Watch {
  Watch { separation, anchors: [], neighbors: [] }
}

// Returns the closest pair, if it's closer than the separation.
pub fn Watch.closest_miss(edit self, positions: [Point]) -> NearMiss? {
  if not @covers(positions) { self = survey(positions, @separation) }

  var closest = @separation * @separation, miss: NearMiss? = none
  for second, at in positions {
    for first in @neighbors[second] {
      distance_squared = at.distance_squared(positions[first])
      if distance_squared < closest {
        closest = distance_squared
        miss = NearMiss { first, second, distance_squared }
      }
    }
  }

  miss
}

fn Watch.covers(self, positions: [Point]) -> Bool {
  positions.size == @anchors.size and every drone in 0..positions.size {
    is_within(positions[drone], @anchors[drone], @separation)
  }
}

fn is_within(a: Point, b: Point, reach: Int) -> Bool {
  (a.x - b.x).abs() <= reach and (a.y - b.y).abs() <= reach and (a.z - b.z).abs() <= reach
}

fn survey(positions: [Point], separation: Separation) -> Watch {
  var neighbors = List<List<u32>>()
  for second, at in positions {
    var near = List<u32>()
    for first in 0..second {
      if is_within(positions[first], at, 3 * separation) { near.push(u32(first)) }
    }

    neighbors.push(near)
  }

  Watch { separation, anchors: positions, neighbors }
}
