import random
import ./space { Vector }

fn plain_closest_miss(positions: [Point], separation: Int) -> NearMiss? {
  var misses = List<NearMiss>()
  for second, b in positions {
    for first, a in positions[..second] {
      distance_squared = (a.x - b.x).pow(2) + (a.y - b.y).pow(2) + (a.z - b.z).pow(2)
      if distance_squared < separation.pow(2) {
        misses.push(NearMiss { first, second, distance_squared })
      }
    }
  }

  misses.min_by(miss => miss.distance_squared)
}

fn offset(edit rng: random.Rng, reach: Int) -> Vector {
  Vector(rng.between(-reach, reach), rng.between(-reach, reach), rng.between(-reach, reach))
}

test "drifting drones give the same answers as a search of all pairs" (seed: u32) {
  var rng = random.new(seed), watch = Watch(100)
  count = rng.between(0, 40)
  var positions = List.filled_by(count, _ => Point(0, 0, 0).plus(offset(edit rng, 20 * count)))
  velocities = List.filled_by(count, _ => offset(edit rng, 30))
  for _ in 0..12 {
    expect watch.closest_miss(positions) == plain_closest_miss(positions, 100)
    for drone, edit at in positions { at = at.plus(velocities[drone]) }
  }
}

test "two drones that close in are seen on the first tick that they're too close" {
  var watch = Watch(100)
  direction = each(Vector(1, 0, 0), Vector(0, 1, 0), Vector(0, 0, -1))
  start = each(299, 300, 301, 302, 500)
  for moved in 0..=start / 2 {
    positions = [moved, start - moved].map(at => Point(0, 0, 0).plus(direction.scaled(at, 1)))
    expect (watch.closest_miss(positions) is none) == (start - 2 * moved >= 100)
  }
}
