import random
import ./area { Area }
import ./helpers { box_fence, is_spaced, usual_limits }
import ./space { Color }

test "pads are on the ground, two separations apart" {
  expect launch_pads(1, 1000).map(pad => pad.at) == [Point(0, 0, 0)]
  expect launch_pads(3, 1000).map(pad => pad.at)
    == [Point(-1000, -1000, 0), Point(1000, -1000, 0), Point(-1000, 1000, 0)]
}

test "spare drones wait in the dark, clear of the picture and the ground" {
  drones = each(1, 2, 5, 6, 500)
  separation = each(100, 10_000)
  at = each(Point(0, 0, 0), Point(1_000_000, 1_000_000, 1_000_000), Point(-1_000_000, 0, 9000))
  spot = Spot { at, color: Color(1, 2, 3) }
  picture = Picture { name: "dot", fly: none, hold: 0, spots: [spot] }
  limits = Limits { ..usual_limits, separation }

  spots = with_spares(picture, Show { drones, limits, audience: none, pictures: [] })
  expect spots.size == drones and spots[0] == spot
  expect is_spaced(spots.map(each => each.at), 2 * separation)
  for spare in spots[1..] {
    expect spare.color == dark and spare.at.y > at.y and spare.at.z > 0
    expect spare.at.x.abs() <= 1_000_000 and spare.at.z <= 1_000_000
  }
}

fn places_in(area: Area, drones: FleetSize, points: [Point]) -> List<Point> {
  spots = points.map(at => Spot { at, color: Color(1, 2, 3) })
  picture = Picture { name: "dots", fly: none, hold: 0, spots }
  show = Show { drones, limits: Limits { ..usual_limits, area }, audience: none, pictures: [] }
  with_spares(picture, show).map(spot => spot.at)
}

test "spares use the wall if it just fits, and otherwise stay near the picture" {
  dot = Point(50_000, 0, 9000)
  in_wall = places_in(Area {}, 5, [dot])
  snug = Area { fence: box_fence(-2000, -2000, 51_000, 4000), ceiling: 10_000, floor: 8000 }
  expect places_in(snug, 5, [dot]) == in_wall

  tight = each(
    Area { ..snug, fence: box_fence(-2000, -2000, 51_000, 3999) },
    Area { ..snug, ceiling: 9999 },
    Area { ..snug, floor: 8001 },
  )

  places = places_in(tight, 5, [dot])
  expect places.size == 5 and is_spaced(places, 2000)
  expect places.all(place => tight.holds(place) and place.distance_squared(dot) <= 4000 * 4000)
}

test "spares find room even in a flat area that's no wider than the pads" (seed: u32) {
  var rng = random.new(seed)
  drones = rng.between(2, 16)
  half = (columns_for(drones) - 1) * 1000
  area = Area { fence: box_fence(-half, -half, half, half), ceiling: 100, floor: 100 }
  var points = List<Point>()
  for _ in 1..drones {
    at = Point(rng.between(-half, half), rng.between(-half, half), 100)
    if is_spaced(points + [at], 1000) { points.push(at) }
  }

  places = places_in(area, drones, points)
  expect places.size == drones and places[..points.size] == points and is_spaced(places, 1000)
  expect places.all(at => at.x.abs() <= half and at.y.abs() <= half and at.z == 100)
}
