import random

fn total_cost(drones: [Point], places: [Point], matching: [Size]) -> Int {
  var total = 0
  for drone, place in matching { total += drones[drone].distance_squared(places[place]) }
  total
}

// Finds the best total by trying every set of places for the first drones.
fn lowest_cost(drones: [Point], places: [Point]) -> Int {
  var best = List.filled(1 << places.size, Int.max_value())
  best[0] = 0
  for taken in 0..best.size - 1 {
    drone = drones[u64(taken).count_ones()]
    for index, place in places {
      more = taken | (1 << index)
      if more != taken {
        best[more] = min(best[more], best[taken] + drone.distance_squared(place))
      }
    }
  }

  best[best.size - 1]
}

fn expect_best(drones: [Point], places: [Point]) {
  matching = assign(drones, places)
  expect matching.sorted() == List.filled_by(places.size, i => Size(i))
  expect total_cost(drones, places, matching) == lowest_cost(drones, places)
}

fn scatter(edit rng: random.Rng, count: Size, reach: Int) -> List<Point> {
  List.filled_by(
    count,
    _ => Point(rng.between(-reach, reach), rng.between(-reach, reach), rng.between(-reach, reach)),
  )
}

type Pairs = List<(Point, Point)> where 1 <= it.size <= 9

test "each drone gets its own place, at the lowest total cost" (pairs: Pairs) {
  expect_best(pairs.map(pair => pair.0), pairs.map(pair => pair.1))
}

test "the matching is the best even among ties and near ties" (seed: u32) {
  var rng = random.new(seed)
  expect_best(scatter(edit rng, 9, 2), scatter(edit rng, 9, 2))
}

test "a formation that moves as a whole keeps its order" {
  var rng = random.new(1)
  drones = scatter(edit rng, 200, 50_000)
  places = drones.reversed().map(drone => Point(drone.x + 900_000, drone.y, drone.z - 7))
  expect assign(drones, places) == List.filled_by(200, i => Size(199 - i))
}
