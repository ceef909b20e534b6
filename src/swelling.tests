import random
import ./helpers { box_fence, is_spaced, try_fence }

// A cube with a meter between its corners, which would swell by half a meter each way.
const cube = List.filled_by(8, i => Point(i % 2 * 1000, i / 2 % 2 * 1000, 5000 + i / 4 * 1000))

fn swollen(places: [Point], area: Area) -> List<Point> {
  asides = swell(places, 1500, area)
  List.filled_by(places.size, i => places[i].plus(asides[i]))
}

test "an area that has room changes nothing" {
  roomy = Area { fence: box_fence(-250, -250, 1250, 1250), ceiling: 6500, floor: 5000 }
  expect swollen(cube, roomy) == swollen(cube, Area {})
}

test "a formation in the area's corner swells away from it" {
  area = Area { fence: box_fence(0, -9000, 9000, 1000), ceiling: 6000 }
  places = swollen(cube, area)
  expect is_spaced(places, 1500) and places.all(place => area.holds(place))
}

test "each axis swells as far as it has room" {
  area = Area { fence: box_fence(0, -9000, 1000, 9000), ceiling: 6200, floor: 4900 }
  bounds = Bounds.of(swollen(cube, area))
  expect bounds.high.minus(bounds.low) == Vector(1000, 1500, 1250)
}

test "swelling stays in the area and above the ground, and brings no two places closer" (
  seed: u32,
) {
  var rng = random.new(seed)
  corners = [
    (-rng.between(1, 9000), -rng.between(1, 900)),
    (rng.between(1, 9000), -rng.between(1, 900)),
    (0, rng.between(1, 9000)),
  ]

  area = Area { fence: try_fence(corners), ceiling: rng.between(100, 4000) }
  var places: List<Point> = [Point(0, 0, 0)]
  for _ in 0..200 {
    at = Point(rng.between(-3000, 3000), rng.between(-900, 3000), rng.below(3000))
    if area.holds(at) and is_spaced(places + [at], 1000) { places.push(at) }
  }

  after = swollen(places, area)
  for i, place in after {
    expect area.holds(place) and place.z >= 0
    for j in 0..i {
      expect place.distance_squared(after[j]) >= places[i].distance_squared(places[j])
    }
  }
}
