// Finds drones that are too close, without comparing every pair on every tick.
//
// A survey notes where each drone is, which is its anchor, and lists the pairs whose anchors are
// within three separations along every axis. While each drone stays within one separation of its
// anchor, no other pair can be too close. Once one strays, there's a new survey.
import ./formula { place_of }
import ./rules { are_apart, gap_squared }
import ./show { Separation }
import ./space { Point }

// Two drones' indexes, the lower one first.
pub data NearMiss { first: Size, second: Size, distance_squared: Int }

spec fn is_real(miss: NearMiss, positions: [Point], separation: Int) -> Bool {
  miss.first < miss.second < positions.size
    and not are_apart(place_of(positions[miss.first]), place_of(positions[miss.second]), separation)
    and miss.distance_squared
      == gap_squared(place_of(positions[miss.first]), place_of(positions[miss.second]))
}

// Whether this drone keeps the separation from all those before it.
pub spec fn is_clear(drone: Int, positions: [Point], separation: Int) -> Bool {
  drone < positions.size and every other in 0..drone {
    are_apart(place_of(positions[other]), place_of(positions[drone]), separation)
  }
}

pub type Watch {
  pub readonly separation: Separation,
  anchors: List<Point>,
  neighbors: List<List<u32>>,  // For each drone, the ones before it whose anchors are near its own.
}
  claim @neighbors.size == @anchors.size
  claim every second, near in @neighbors { lists_all(near, @anchors, second, @separation) }

spec fn lists_all(near: [u32], anchors: [Point], second: Int, separation: Int) -> Bool {
  second < anchors.size and (every first in near { first < second }) and every first in 0..second {
    if is_within(anchors[first], anchors[second], 3 * separation) { near.has(first) }
  }
}

pub fn Watch.new(separation: Separation) -> Watch {
  claim result.separation == separation

  Watch { separation, anchors: [], neighbors: [] }
}

// Returns the closest pair, if it's closer than the separation.
pub fn Watch.closest_miss(edit self, positions: [Point]) -> NearMiss? {
  claim @separation == old @separation
  claim if result is some(miss) {
    is_real(miss, positions, @separation)
  } else {
    every drone in 0..positions.size { is_clear(drone, positions, @separation) }
  }

  if not @covers(positions) { self = survey(positions, @separation) }

  var closest = @separation * @separation, miss: NearMiss? = none
  for second, at in positions {
    invariant if miss is some(found) {
      is_real(found, positions, @separation)
    } else {
      closest == @separation * @separation
        and every done in 0..second { is_clear(done, positions, @separation) }
    }

    invariant closest <= @separation * @separation

    for index, first in @neighbors[second] {
      invariant if miss is some(found) {
        is_real(found, positions, @separation)
      } else {
        closest == @separation * @separation
          and (every done in 0..second { is_clear(done, positions, @separation) })
          and every other in @neighbors[second][..index] {
            are_apart(place_of(positions[other]), place_of(at), @separation)
          }
      }

      distance_squared = at.distance_squared(positions[first])
      if distance_squared < closest {
        closest = distance_squared
        miss = NearMiss { first, second, distance_squared }
      }
    }

    // A pair that isn't listed is still more than a separation apart along some axis.
    prove every first in 0..second {
      if not @neighbors[second].has(first) {
        are_apart(place_of(positions[first]), place_of(at), @separation)
      }
    } by {
      remote_is_apart(positions[first], at, @separation)
    }
  }

  miss
}

fn Watch.covers(self, positions: [Point]) -> Bool {
  positions.size == @anchors.size and every drone in 0..positions.size {
    is_within(positions[drone], @anchors[drone], @separation)
  }
}

fn is_within(a: Point, b: Point, reach: Int) -> Bool {
  (a.x - b.x).abs() <= reach and (a.y - b.y).abs() <= reach and (a.z - b.z).abs() <= reach
}

proof fn remote_is_apart(a: Point, b: Point, separation: Separation) {
  claim is_within(a, b, separation) or are_apart(place_of(a), place_of(b), separation)
}

fn survey(positions: [Point], separation: Separation) -> Watch {
  claim result.anchors == positions and result.separation == separation

  var neighbors = List<List<u32>>()
  for second, at in positions {
    var near = List<u32>()
    for first in 0..second {
      if is_within(positions[first], at, 3 * separation) { near.push(u32(first)) }
    }

    neighbors.push(near)
  }

  Watch { separation, anchors: positions, neighbors }
}
