import ./helpers { is_spaced, usual_limits }
import ./show { Limits }
import ./space { Color }

test "pads are on the ground, two separations apart" {
  expect launch_pads(1, 1000).map(pad => pad.at) == [Point(0, 0, 0)]
  expect launch_pads(3, 1000).map(pad => pad.at)
    == [Point(-1000, -1000, 0), Point(1000, -1000, 0), Point(-1000, 1000, 0)]
}

test "spare drones wait in the dark, clear of the picture and the ground" {
  drones = each(1, 2, 5, 6, 500)
  separation = each(100, 10_000)
  at = each(Point(0, 0, 0), Point(1_000_000, 1_000_000, 1_000_000), Point(-1_000_000, 0, 9000))
  spot = Spot { at, color: Color(1, 2, 3) }
  picture = Picture { name: "dot", fly: none, hold: 0, spots: [spot] }
  limits = Limits { ..usual_limits, separation }

  spots = with_spares(picture, Show { drones, limits, audience: none, pictures: [] })
  expect spots.size == drones and spots[0] == spot
  expect is_spaced(spots.map(each => each.at), 2 * separation)
  for spare in spots[1..] {
    expect spare.color == dark and spare.at.y > at.y and spare.at.z > 0
    expect spare.at.x.abs() <= 1_000_000 and spare.at.z <= 1_000_000
  }
}
