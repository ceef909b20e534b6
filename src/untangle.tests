import random
import ./area { Area }
import ./helpers { box_fence, can_be_flown, fence_of, usual_limits }
import ./space { no_offset }

const plenty = 1000

fn straight(start: Point, end: Point) -> Route {
  Route { start, end, beats: 16, delay: 0, trip: 16 }
}

test "routes that are already clear are left alone" {
  given = [0, 1000].map(y => straight(Point(0, y, 0), Point(8000, y, 5000)))
  var routes = copy given
  expect untangle(edit routes, usual_limits, plenty) and routes == given
}

test "a delay lets one drone cross behind another" {
  var routes = [
    straight(Point(-6000, 0, 5000), Point(6000, 0, 5000)),
    straight(Point(0, -6000, 5000), Point(0, 6000, 5000)),
  ]

  expect not can_be_flown(routes, usual_limits)
  expect untangle(edit routes, usual_limits, plenty) and can_be_flown(routes, usual_limits)
  expect routes.all(route => route.start_aside == no_offset and route.end_aside == no_offset)
}

test "drones that swap places on the ground take a detour, and not under it" {
  left = Point(-3000, 0, 0)
  right = Point(3000, 0, 0)
  var routes = [straight(left, right), straight(right, left)]
  expect untangle(edit routes, usual_limits, plenty) and can_be_flown(routes, usual_limits)
}

test "eight drones cross through one point" {
  var routes = List<Route>()
  for corner in 0..8 {
    (x, y, z) = (corner % 2 * 4000, corner / 2 % 2 * 4000, corner / 4 * 4000)
    routes.push(straight(Point(x, y, z), Point(4000 - x, 4000 - y, 4000 - z)))
  }

  expect untangle(edit routes, usual_limits, plenty) and can_be_flown(routes, usual_limits)
}

test "delays and detours leave a route five curves, or two more than one for each 8 s" (seed: u32) {
  set_time_limit(120s)
  var rng = random.new(seed), routes = List<Route>()
  beats = 4 * rng.between(2, 25)  // The straight routes then keep the limit too.
  for corner in 0..4 {
    (x, z) = (corner % 2 * 2000, corner / 2 * 2000)
    routes.push(Route {
      ..straight(Point(x, 0, z), Point(2000 - x, 0, 2000 - z)),
      beats,
      trip: beats,
    })
  }

  _ = untangle(edit routes, usual_limits, plenty)
  for route in routes {
    expect route.segments().count(segment => segment is :curve(_)) <= max(5, beats / 16 + 2)
  }
}

test "the search gives up on drones that end in one place" {
  var routes = [-2000, 2000].map(x => straight(Point(x, 0, 5000), Point(0, 0, 5000)))
  expect not untangle(edit routes, usual_limits, plenty)
}

test "the search gives up when its turns run out" {
  given = List.filled_by(16, i => {
    (x, z) = (i % 4 * 1500, i / 4 * 1500)
    straight(Point(x, 0, z), Point(4500 - x, 0, 4500 - z))
  })

  var hasty = copy given, patient = copy given
  expect not untangle(edit hasty, usual_limits, 1)
  expect untangle(edit patient, usual_limits, plenty)
}

test "however few turns it has, the search says truly whether the routes are clear" {
  set_time_limit(120s)
  (gap, max_turns) = (100 * each(0..10), each(0..5))

  // The first drone is too fast for any delay or detour, so it's stuck until the second moves.
  in_the_way = Point(30_000, gap, 5000)
  var routes = [
    straight(Point(0, 0, 5000), Point(60_000, 0, 5000)),
    straight(in_the_way, in_the_way),
  ]
  is_clear = untangle(edit routes, usual_limits, max_turns)
  expect is_clear == can_be_flown(routes, Limits { ..usual_limits, speed: 16_000 })
}

test "drones that swap places keep to a flat area, or to one that they're in the corner of" {
  area = each(
    Area { ceiling: 5000, floor: 5000 },
    Area { fence: box_fence(-3000, 0, 3000, 900), ceiling: 5000, floor: 4100 },
  )

  limits = Limits { ..usual_limits, area }
  (left, right) = (Point(-3000, 0, 5000), Point(3000, 0, 5000))
  var routes = [straight(left, right), straight(right, left)]
  expect untangle(edit routes, limits, plenty) and can_be_flown(routes, limits)
}

test "the search gives up on drones that could only pass outside the area" {
  area = Area { fence: box_fence(-3000, 0, 3000, 500), ceiling: 5000, floor: 4500 }
  (left, right) = (Point(-3000, 0, 5000), Point(3000, 0, 5000))
  var routes = [straight(left, right), straight(right, left)]
  expect not untangle(edit routes, Limits { ..usual_limits, area }, plenty)
}

test "a trip along a slanted fence, which rounding would take outside it, gets a detour" {
  fence = fence_of([(0, 0), (9000, 3000), (0, 9000)])
  limits = Limits { ..usual_limits, area: Area { fence } }
  var routes = [straight(Point(0, 0, 5000), Point(9000, 3000, 5000))]
  expect not can_be_flown(routes, limits)
  expect untangle(edit routes, limits, plenty) and can_be_flown(routes, limits)
}
