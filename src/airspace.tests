import random
import ./space { Point, Vector }

const limits = Limits { separation: 1000, speed: 6000, climb: 3000, descent: 2000 }

fn straight(start: Point, end: Point, beats: Int) -> Route {
  Route { start, end, beats, delay: 0, trip: beats }
}

fn path_of(route: Route) -> List<Stretch> {
  var path = List<Stretch>()
  _ = play(route, limits, edit path)
  path
}

fn ever_too_close(first: [Stretch], second: [Stretch]) -> Bool {
  for beat in 0..first.size {
    for tick in 0..16 {
      gaps = [0, 1, 2].map(axis => Int(first[beat][axis][tick] - second[beat][axis][tick]))
      if gaps.sum(gap => gap * gap) < 1000 * 1000 { return true }
    }
  }

  false
}

fn somewhere(edit rng: random.Rng) -> Point {
  Point(rng.below(9000), rng.below(4000), rng.below(4000))
}

test "crowding finds just the drones that a plain search does" (seed: u32) {
  var rng = random.new(seed), airspace = Airspace(18, 2, 1000)
  paths = List.filled_by(18, _ => path_of(straight(somewhere(edit rng), somewhere(edit rng), 2)))
  for drone, path in paths { airspace.place(drone, path) }

  drone = rng.below(18)
  var crowded = List<Size>(), expected = List<Size>()
  total = airspace.crowding(drone, paths[drone], Int.max_value(), edit crowded)
  for other, path in paths {
    if other != drone and ever_too_close(paths[drone], path) { expected.push(other) }
  }

  expect crowded.sorted() == expected and (total == 0) == expected.is_empty()
  expect airspace.survey()[drone] != expected.is_empty()
}

test "exactly the separation is enough, along each axis" {
  here = Point(0, 0, 5000)
  var airspace = Airspace(2, 1, 1000), crowded = List<Size>()
  airspace.place(0, path_of(straight(here, here, 1)))

  gap = each(999, 1000, -999, -1000)
  there = here.plus(each(Vector(gap, 0, 0), Vector(0, gap, 0), Vector(0, 0, gap)))
  total = airspace.crowding(1, path_of(straight(there, there, 1)), 1, edit crowded)
  expect (total == 0) == (gap.abs() == 1000)
}

fn is_flyable(start: Point, end: Point) -> Bool {
  var path = List<Stretch>()
  play(straight(start, end, 6), limits, edit path)
}

test "a route that's too fast or goes underground can't be flown" {
  // In 3 seconds, an eased move peaks at half its length each second.
  ground = Point(0, 0, 0)
  expect is_flyable(ground, Point(11_900, 0, 0)) and not is_flyable(ground, Point(12_100, 0, 0))
  expect is_flyable(ground, Point(0, 0, 5900)) and not is_flyable(ground, Point(0, 0, 6100))
  expect is_flyable(Point(0, 0, 3900), ground) and not is_flyable(Point(0, 0, 4100), ground)
  expect not is_flyable(ground, Point(0, 0, -1))
}
